# The same close, with three seconds less. A replay goes by names, so it needs no patterns.
deadline: 7s

extract: 3s
  ledgers: 1.5s
  bank feeds: 1.5s
consolidate: 2.5s
  currency: 1.5s minimum 1s
  eliminations: 1s minimum 1s
publish: 1.5s minimum 1.5s
