.fact { overflow-wrap: anywhere; }
span.fact { display: block; min-width: 7rem; }
strong { display: flex; align-items: center; gap: 0.4rem; }
