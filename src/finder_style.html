<style>
  @page { margin: 15mm }
  body { font: 11pt/1.35 Verdana, sans-serif; max-width: 190mm; margin: 1em auto }
  table { width: 100%; border-collapse: collapse }
  th, td { padding: 0.2em 0.5em; border-bottom: 1px solid #ccc; text-align: left; vertical-align: top }
  th { border-bottom: 2px solid black }
  td:first-child { font-weight: bold }
  tr { break-inside: avoid }
  h2 { break-after: avoid }
</style>
