@import "stet/look";

@palette { color: #0f6f66; gray: warm }

:root {
  --font-heading: "Iowan Old Style", "Palatino Linotype", Charter, Georgia, serif;
  --paper: light-dark(#f7f3ea, #171512);
  --manila: light-dark(#f6d98b, #6b5420);
  --manila-edge: light-dark(#a87b16, #e0b958);
}

.folder-icon { flex: none; color: var(--manila-edge); fill: var(--manila); }
