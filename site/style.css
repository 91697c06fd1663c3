@import "stet/look";

@palette { color: #f4bd3a }

:root {
  --font-heading: "Iowan Old Style", "Palatino Linotype", Georgia, "Liberation Serif", serif;
  --radius: 10px;
  --night: #13262b;
  --panel: #1c353b;
  --rule: #34535a;
  --dim: #a9c1c0;
  --ink: #26302f;
  --paper: #fbf3df;
  --coat: #f9c22e;
  --echo: #a5d4e4;
  --alarm: #d92d2d;
  --alarm-text: #ffa69b;
  --good: #8fdca4;
}

body { background: var(--night); }

.page {
  --background: var(--night);
  --foreground: var(--paper);
  --card: var(--panel);
  --popover: var(--panel);
  --border: var(--rule);
  --muted: #27454c;
  --secondary: #2d4d55;
  --accent: #2d4d55;
  --muted-foreground: var(--dim);
  min-height: 100dvh;

  /* The page narrows in a short window, so that the hall and the timeline are both in sight. */
  padding: 0 max(0.75rem, (100vw - clamp(62rem, 158dvh, 110rem)) / 2) 0.75rem;
  background: var(--night);
  color: var(--paper);
}

.panel { padding: 0.85rem; border: 1px solid var(--rule); border-radius: 14px; background: var(--panel); }

/* Each stamp has one color, wherever it appears. */
.stamp-photo { --stamp: #7b4fb3; }
.stamp-health { --stamp: #23804d; }
.stamp-passport { --stamp: #2868b8; }
.stamp-customs { --stamp: #b35a10; }
.stamp-visa { --stamp: #b8336f; }
.stamp-exit { --stamp: #0d7c86; }
