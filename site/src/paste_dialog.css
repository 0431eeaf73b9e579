.paste { width: min(50rem, 94vw); max-width: none; --code-min-height: 14rem; --code-max-height: 42dvh; }
#reading { margin-block: 0.75rem; font-weight: 500; }
