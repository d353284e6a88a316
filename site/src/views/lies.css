.lies { margin: 0; padding: 0; color: var(--amiss); font-size: 0.88rem; font-style: italic; line-height: 1.3; list-style: none; text-align: center; }
li { margin: 0; text-wrap: balance; }
.blank { color: var(--faint); }
