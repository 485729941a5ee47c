test Outcome.exit_code {
  :exited(3)                   => 3
  :killed(9)                   => 137
  :stopped(:out_of_time)       => 124
  :stopped(:interrupted(:int)) => 130
  :stopped(:needs_terminal)    => 125
  :unknown                     => 125
}
