.key { display: grid; justify-items: start; gap: 0.6rem; }
ul { display: grid; gap: 0.4rem; margin: 0; padding: 0; list-style: none; }
