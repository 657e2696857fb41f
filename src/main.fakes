// A machine with a terminal, on which the program is given block.txt, which draws a four patch.
// Time is simulated, so waiting takes no time.
import sockets { FakeSignals }
import system { FakeDisk, FakeEnv, FakeLog, FakeStdin, FakeStdout }
import unix { FakeTerminal }

fn disk_with_block() -> FakeDisk {
  var disk = FakeDisk.new()
  disk.files["block.txt"] = copy "AB\nBA\n".bytes
  disk
}

with Env = replaceable(FakeEnv { vars: Map(), arguments: ["block.txt"] }),
  Fs, Disk, FileInfo, FileControl = disk_with_block(),
  Log = FakeLog.new(),
  Signals = FakeSignals.new(),
  Stdin = FakeStdin { input: [], stays_open: true },
  Stdout, Console = FakeStdout.new(),
  Terminal = FakeTerminal.new()
