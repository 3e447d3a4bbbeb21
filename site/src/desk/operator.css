.operator { display: grid; grid-template-columns: 48px 1fr; align-items: center; gap: 14px; padding-block: 10px }
h3 { font-size: 15px }

/* The advice changes during a drag, and mustn't move the bars from under the pointer. */
p { min-height: 2lh }
@media (max-width: 960px) { p { min-height: 3lh } }
@media (max-width: 560px) { p { min-height: 4lh; font-size: 13px } }
@media (width < 360px) { p { min-height: 5lh } }
