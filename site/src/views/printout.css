.printout { display: none; background: #fff; font-size: 9pt; line-height: 1.25; }
.printout, .printout :global(*) { color: #000 !important; }

h1, h2, h3 { margin: 0; font-family: var(--font-heading); break-after: avoid; }
h1 { font-size: 18pt; }
h2 { margin-bottom: 2pt; font-size: 13pt; }
h3 { font-size: 10.5pt; }
h1, p { overflow-wrap: anywhere; }
p { max-width: none; margin: 2pt 0 0; }
header p { font-size: 11pt; }
section { margin-top: 10pt; }

.provisional { padding: 4pt 6pt; border: 1.5pt solid #000; }
.next > div { display: grid; grid-template-columns: repeat(3, minmax(0, 1fr)); gap: 10pt; }
.next small { font-size: 7.5pt; }
.overall h3 { margin-top: 8pt; }
.key { margin-top: 6pt; font-size: 8pt; break-before: avoid; }

/* A score wraps after its code, and a name anywhere, to make room for twelve columns. */
table { display: table; width: 100%; margin: 0; border-collapse: collapse; font-size: 8.5pt; font-variant-numeric: tabular-nums; }
tr { break-inside: avoid; }
th, td { height: auto; padding: 1.5pt 2pt; border-bottom: 0.5pt solid #000; background: none; font-size: inherit; text-align: center; white-space: normal; overflow-wrap: normal; }
th { border-bottom-width: 1.5pt; }
th, .net { font-weight: 700; }
.who, .sail { text-align: start; overflow-wrap: anywhere; }
.who { width: 22%; min-width: 60pt; }
.sail { width: 9%; min-width: 38pt; }
.printout :global(:is(small.code, .fraction)) { font-size: 6.5pt; font-weight: 400; }

@media print {
  .printout { display: block; page: sheet; }
}

@page sheet { margin: 0.5in; }
