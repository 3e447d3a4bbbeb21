import ../advice { advice }
import ../session

pub view Operator() {
  <section class="panel operator">
    <svg viewBox="0 0 48 48" aria-hidden="true">
      <circle cx="24" cy="24" r="24" fill="#cfe3ec"/>
      <path d="M8 42q16-14 32 0a24 24 0 0 1-32 0z" fill="#1f5c54"/>
      <circle cx="24" cy="23" r="10" fill="#e9b88f"/>
      <path d="M13 17l-1-8q12-5 24 0l-1 8q-11 3-22 0z" fill="#1f5c54"/>
      <path d="M13 14h22v2h-22z" fill="#e3a23c"/>
      <path d="M20 22h2v2h-2zm6 0h2v2h-2zM16 29q4-5 8-2q4-3 8 2q-5 2-8 0q-3 2-8 0z" fill="#5d4432"/>
    </svg>
    <div>
      <h3>"The operator says"</h3>
      <p>{advice(session.forecast, session.this_hour, can_cancel: not session.has_opened)}</p>
    </div>
  </section>
}
