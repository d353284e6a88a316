.score { margin-top: -0.3rem; color: var(--faint); font-size: 0.9rem; text-align: center; }

/* The bar at the foot grows to hold the field, once a puppy is chosen. */
:global(.choice):has(.score) { --bar-room: 11rem; }

/* The field keeps its place over the button, whether or not there's a sentence beside it. */
.naming { display: flex; gap: 0 1rem; justify-content: end; align-items: center; width: 100%; }
.naming span { color: var(--amiss); line-height: 1.25; }
label { display: flex; flex: none; gap: 0.6rem; align-items: center; width: 20rem; font-size: 1rem; }
input { flex: 1; min-width: 0; font-size: 1rem; }

@media (max-width: 40rem) {
  .naming { flex-direction: column; }
  .naming span:not(:empty) { margin-bottom: 0.4rem; }
  label { width: 100%; }
}
