/* A picture fills the width that it's given, and its frame is a share of that width. */
.picture { display: block; aspect-ratio: 4 / 5; position: relative; }
svg { position: absolute; inset: 5%; width: 90%; height: 90%; box-shadow: 0 0 0 1.5px var(--dark, #3e2917); }

.frame {
  --light: #f3dc92; --mid: #c39a3e; --dark: #7c5618;
  background: linear-gradient(135deg, var(--light), var(--mid) 22%, var(--dark) 48%, var(--mid) 70%, var(--light) 85%, var(--dark));
  box-shadow: inset 0 0 0 1px var(--dark), inset 0 0 0 2px var(--light), 0 4px 12px #0006;
}
.frame::before { content: ""; position: absolute; inset: 2.2%; border: 2px dotted var(--light); opacity: 0.6; }
.frame-houndbein { --light: #9a6b44; --mid: #5e3a20; --dark: #2e1a0c; }
.frame-perrazquez { --light: #8f7c54; --mid: #2c2622; --dark: #0f0c0a; }
.frame-le_bark { --light: #fffaf0; --mid: #e6d6b4; --dark: #b39a66; }

.flesh { border-radius: 50% 50% 2% 2% / 22% 22% 1.6% 1.6%; background: #6b4a2e; box-shadow: inset 0 0 0 2px #3e2917, 0 4px 12px #0006; }
.flesh svg { border-radius: 50% 50% 0 0 / 19% 19% 0 0; }
