// Makes a list whose memory the system has already supplied. `List.filled` can leave zeros
// unwritten, and their first use would then be a page fault on the audio thread.
pub inline fn resident_list<T: Plain>(count: Size, item: T) -> List<T> {
  List.filled_by(count, _ => item)
}
