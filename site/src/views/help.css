.help { width: 52rem; }
.help h2 { outline: none; }
.help h3 { margin-block: 1rem 0.4rem; }
.help ol { margin: 0; padding-inline-start: 1.2rem; }
.help p, .help li { margin-block: 0 0.5rem; font-size: 0.9rem; line-height: 1.5; }
.help .columns { --column-width: 15rem; }
