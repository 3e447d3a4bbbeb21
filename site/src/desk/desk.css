.desk { padding-top: 4px }
.desk :global([role="tabpanel"]) { margin: 0; padding: 10px 0 0 }
