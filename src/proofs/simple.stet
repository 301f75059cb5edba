// Why a write that a later one replaces can be left out of the search for simple failures.
part of simple

proof fn replaced_write_hides_fault(crash: Crash, trace: Trace) {
  require crash.is_possible(trace), crash.faults is [:lost(_) | :torn(_, _)]
  require is_replaced(trace, crash.faults[0].step(), crash.cut)
  claim crash.replay(trace) == Crash { cut: crash.cut }.replay(trace)

  alone = Crash { cut: crash.cut }
  prove every sector in 0..trace.sector_count {
    crash.replay(trace)[sector] == alone.replay(trace)[sector]
  } by {
    if range_list(0, crash.cut).find_last_where(
      step => trace.flushed_steps(crash.cut) <= step and trace.written(step, sector) is not none
    ) is some(last) {
      prove last != crash.faults[0].step()
      prove trace.written(last, sector) == crash.replay(trace)[sector]
      prove trace.written(last, sector) == alone.replay(trace)[sector]
    }
  }
}
