<style>
  body { font: 11pt sans-serif; max-width: 50em; margin: 1em auto; }
  section + section { break-before: page; margin-top: 3em; }
  h1, p { margin: 0.2em 0; }
  h2 { margin: 1em 0 0.2em; break-after: avoid; }
  table { width: 100%; border-collapse: collapse; table-layout: fixed; }
  tr { break-inside: avoid; }
  th, td { padding: 0.25em 0.4em; border-bottom: 1px solid #bbb; text-align: left; overflow-wrap: anywhere; }
  th:nth-child(-n + 2) { width: 3.5em; }
  th:nth-child(3) { width: 7em; }
  th:nth-child(4) { width: 11em; }
  td:last-child { font-size: 9pt; font-weight: bold; }
  .done, .out { color: #777; }
  .current { outline: 2px solid; }
</style>
