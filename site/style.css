@import "stet/look";

@palette { color: #1f5c99; gray: warm }

:root {
  color-scheme: light;
  --ink: #2e2622;
  --your-top: #e3a72f;
  --your-skin: #f0bf9b;
  --their-top: #3f7f78;
  --their-skin: #a8704d;
}

.stage { display: block; width: 100%; height: 100dvh; }
