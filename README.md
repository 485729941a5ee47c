# phases

Runs a long command under a deadline, and gives each of its nested stages a time budget.
