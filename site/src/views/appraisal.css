.appraisal { display: grid; grid-template-columns: 1fr 1fr; border-block: 1px solid var(--rule); padding-block: 0.25rem; color: var(--faint); line-height: 1.1; text-align: center; }
span { display: grid; }
small { font-size: 0.8rem; }
.shown b { font-weight: bold; }
.footnote { grid-column: 1 / -1; margin-top: 0.25rem; font-size: 0.82rem; font-style: italic; line-height: 1.2; }
