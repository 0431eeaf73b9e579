form { display: grid; align-content: start; gap: 0.65rem; }
input { width: 100%; }
p { margin: 0; }
.row { gap: 0.35rem; }
