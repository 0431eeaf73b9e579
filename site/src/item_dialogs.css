.question { width: min(30rem, 94vw); margin-top: 12dvh; }
h2 { overflow-wrap: anywhere; }
