<!doctype html>
<html lang="en">
<meta charset="utf-8">
<title>Proof sheet</title>
<style>
  body { font: 14px/1.4 sans-serif; margin: 24px; color: #000; background: #fff }
  section { display: flex; flex-wrap: wrap; gap: 16px; padding: 12px 0; border-top: 1px solid #ccc;
    content-visibility: auto; contain-intrinsic-size: auto 150px; break-inside: avoid }
  h2 { width: 160px; margin: 0; font-size: 16px; overflow-wrap: anywhere }
  h2 span { display: block; font-weight: normal; font-size: 20px }
  figure { margin: 0; min-width: 200px }
  figcaption { max-width: 200px; color: #555 }
  svg { margin-right: 8px; shape-rendering: crispEdges }
  svg:first-child { background: #f2f2f2; border: 4px solid #f2f2f2 }
  path { stroke: #000; fill: none }
  .blamed { stroke: #d00 }
  .flagged svg:first-child { outline: 2px solid #d00 }
  .flagged figcaption { color: #b00 }
  #only-flagged:checked ~ .clean { display: none }
</style>
<h1>Proof sheet</h1>
