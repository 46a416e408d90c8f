<style>
  /* The page is gray, since a tinted surround would shift how the shades look. */
  body { margin: 24px; background: #f2f2f2; color: #222; font: 14px/1.5 system-ui, sans-serif; }
  h1 { font-size: 22px; }
  h2 { margin: 0; font-size: 16px; }
  small { color: #666; font-weight: normal; }
  main { display: grid; grid-template-columns: repeat(auto-fill, minmax(250px, 1fr)); gap: 16px; }
  figure { margin: 0; background: #fff; break-inside: avoid; }
  img { display: block; width: 100%; max-height: 300px; object-fit: contain; }
  svg { display: block; width: 100%; height: 18px; }
  figcaption { padding: 8px 12px; overflow-wrap: anywhere; }
  figcaption p { margin: 4px 0; }
  .flagged { outline: 3px solid #222; }
  .warning { padding: 2px 8px; background: #ffe680; font-weight: bold; }
</style>
