// The programs that run on the simulated office computer, each named after its command.

pub data Program {
  pid: Int,
  name: Text,
  script: Text? = none,
  title: Text? = none,  // This takes the place of its arguments, and of the kernel's name for it.
  start_time: Int = 0,
  parent: Int = 1,
  is_busy: Bool = true,
  has_window: Bool = false,
  user: Int = 1000,
  session: Int = 1,
  has_terminal: Bool = false,  // It's in the background there.
  cgroups: Text = "0::/",
  running_ms: Int = 0,
  waiting_ms: Int = 0,
}

pub const ffmpeg = Program { pid: 20, name: "ffmpeg" }
pub const gnucash = Program { pid: 30, name: "gnucash", has_window: true }
pub const payroll = Program { pid: 40, name: "payroll", is_busy: false }
pub const payroll_py = Program { ..payroll, name: "python3", script: "payroll.py" }
pub const work_py = Program { pid: 41, name: "python3", script: "work.py" }
pub const rival_py = Program { pid: 60, name: "python3", script: "rival.py" }
pub const encode_py = Program { pid: 70, name: "python3.11", script: "encode.py" }
pub const next_encode_py = Program { ..encode_py, pid: 71 }
pub const tiles_py = Program { pid: 80, name: "python3.11", script: "tiles.py" }
pub const plot_py = Program { pid: 90, name: "python3.11", script: "plot.py" }
pub const next_plot_py = Program { ..plot_py, pid: 91 }
pub const month_py = Program { pid: 70, name: "python3.11", script: "month.py" }
pub const next_month_py = Program { ..month_py, pid: 71 }

// These are in session 2, apart from the others.
pub const tiles_sh = Program { pid: 40, name: "sh", script: "tiles.sh", is_busy: false, session: 2 }
pub const work_in_own_session = Program { ..work_py, session: 2 }
pub const work_under_tiles_sh = Program { ..work_in_own_session, parent: 40 }
pub const second_py = Program { ..work_in_own_session, pid: 42, script: "second.py" }
