test answer {
  :start, :exited(0)        => :started(:ready)
  :start, :exited(75)       => :started(:no_machine)
  :start, :exited(1)        => :started(:failed)
  :start, :not_runnable     => :started(:no_machine)
  :start, :failed(:missing) => :started(:no_machine)
  :precheck, :exited(0)     => :precheck_passed
  :precheck, :exited(75)    => :built(:precheck_failed)
  :precheck, :exited(1)     => :precheck_passed
  :precheck, :timed_out     => :precheck_passed
  :precheck, :not_runnable  => :precheck_passed
  :precheck, :canceled      => :built(:precheck_failed)
  :build, :exited(0)        => :built(:exited(0))
  :build, :exited(75)       => :built(:interrupted)
  :build, :exited(1)        => :built(:exited(1))
  :build, :not_runnable     => :built(:not_run)
  :build, :failed(:missing) => :built(:not_run)
  :build, :failed(:denied)  => :built(:not_run)
  :check, :exited(0)        => :checked(is_gone: false)
  :check, :exited(75)       => :checked(is_gone: true)
  :check, :exited(1)        => :checked(is_gone: false)
  :release, :exited(0)      => :released(true)
  :release, :exited(75)     => :released(true)
  :release, :exited(1)      => :released(false)
  :release, :not_runnable   => :released(false)
}

test "a command that may have run, but gave no exit code, leaves its machine on the bill" {
  status: exec.ExitStatus = each(
    :killed(9),
    :killed(75),
    :timed_out,
    :needs_terminal,
    :too_large,
    :canceled,
    :failed(:busy),
    :failed(:canceled),
    :failed(:other),
  )
  expect answer(:start, status) == :started(:failed)
  expect answer(:build, status) == :built(:interrupted)
  expect answer(:check, status) == :checked(is_gone: false)
  expect answer(:release, status) == :released(false)
  expect trouble(status) is not none
}

test "a command that the system refused to run has made no machine, and lost none" {
  status: exec.ExitStatus = each(:failed(:busy), :failed(:other))
  expect answer(:start, status, is_refused: true) == :started(:no_machine)
  expect answer(:build, status, is_refused: true) == :built(:not_run)
}
