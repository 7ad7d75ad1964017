<style>
  /* A sheet has one size that fits both A4 and Letter, so the squares are where a hand expects. */
  @page { size: landscape; margin: 10mm }
  body { margin: 0 }
  .pictures { position: absolute }
  .sheet { display: block; width: 256mm; height: 186mm; break-inside: avoid }
  .sheet + .sheet { break-before: page }
  @media screen {
    body { background: #ddd }
    .sheet { margin: 8mm auto; padding: 8mm; background: white }
  }
</style>
