// Gives a slot that's out of range to the call that its argument numbers. With no argument, it ends
// normally. Each slot is worked out from the arguments, so that the compiler can't see what it is.
import synth/treadmill { Handle, Treadmill }

fn main() {
  var pool = Treadmill<Int, 2>.new(4, 1, 0)
  event: Handle = pool.allocate(60)
  _ = pool.copy(event)
  [call] = Env.args() else return
  match call.to_int() {
    some(0) => pool.set_link(event, Env.args().size + 1, event)
    some(1) => _ = pool.link(event, Env.args().size + 1)
    some(2) => pool.set_root(Env.args().size, event)
    else => _ = pool.root(Env.args().size)
  }

  _ = pool.get(event)
}
