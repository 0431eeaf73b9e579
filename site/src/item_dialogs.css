.question { width: min(30rem, 94vw); margin-top: 12dvh; }
.question :global([role="combobox"]) { width: 100%; }
h2 { overflow-wrap: anywhere; }
