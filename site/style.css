@import "stet/look";

@palette { color: #1f6f5c; gray: warm }

:root {
  --font-sans: ui-rounded, "Trebuchet MS", "Segoe UI", system-ui, sans-serif;
  --font-heading: Georgia, "Iowan Old Style", serif;
  --font-size: 16px;
  --radius: 0.6rem;

  --wall: #f1e4c8;
  --wood: #b57c43;
  --slate: #24463e;
  --chalk: #eef3e6;
  --paper: #fffaee;
  --ink: #2b2320;
  --spark: #7ff3ff;
  --gold: #ffc933;
  --wrong: #a3231b;
}

/* Its question has a class's title in it, which may be one long word. */
dialog.confirm {
  overflow-wrap: anywhere;
}
