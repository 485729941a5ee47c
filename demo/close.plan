# A quarterly close, with seconds in place of hours.
deadline: 10s
start marker: [*] Starting {stage}
end marker: [*] Finished {stage}

extract: 4s
  ledgers: 2s
  bank feeds: 1.5s
consolidate: 3.5s
  currency: 2s minimum 1s
  eliminations: 1s minimum 1s
publish: 2s minimum 2s
