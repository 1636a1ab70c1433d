# Reviews
Bugs 1, 3, 4 and 8 have since been mended.

## 2027-01-09, at 063c5bc
I read the code and its claims, and ran the built program on real processes with `watch --interval 300ms --patience 2s --under PID`. Jobs shared one CPU with a busy, protected rival.py. viewer.py is a stand-in that connects to an X11 socket. Everything ran as root, with no real desktop, CPU cgroups or reboot.

These behaved as described:
- `forget` with wrong command lines, odd and look-alike names, and names taken from what `history` prints
- a lowered session through `kill -9`, SIGQUIT, a stopped job, a new window, a `forget` and an unreadable protected list
- history.json, processes.json and forgotten.json cut short, `nohup`, and several forms of TZ
- 3,000 threads and a chain of 300 processes, beside others that keep starting and ending

### Bugs, worst first

**1. A command that leads to a protected one through an exec or a helper is demoted again, and the protected one inherits that.**
- Input: `protect payroll.py`. month.py computes, and then calls `os.execv("/bin/sh", ["sh", "finish.sh"])`. finish.sh runs `python3 payroll.py` and then `true`. Run month.py briefly, so that the watcher sees each stage. Then run it for long enough to be convincing.
- Right answer: the second run is left alone. README.md says that it never demotes "any command that it has seen start" a protected one, and listed the exec case as proved. It is left alone if month.py calls `subprocess.run` instead, or if finish.sh opens a window instead.
- What it did: `history` had "has started payroll.py" for `dash finish.sh` only. The second run went to 5 and then 10, and **payroll.py ran at nice 10**.
- The same happened when month.py started a script in the background, was seen above it, and ended before the script reached payroll.py.

**2. A known launcher is demoted if its file is renamed while it runs, as by an upgrade that keeps a backup.**
- Input: `maps` is a compiled program that computes and then starts viewer.py. After one run, `history` says "maps: launches interactive programs". Start it again, wait for "Leaving maps … alone", and run `install -b new maps`.
- Right answer: it stays at 0. It's the same process running the same program, and SPEC.md says that one known to launch interactive programs is left alone.
- What it did: it logged "Lowering maps~" for that same pid, twice, and **the window opened at nice 10**.

**3. A protected script is demoted if it's run with a slash after its name.**
- Input: payroll is a folder with a `__main__.py`. Run `python3 payroll` once. `protect payroll` then succeeds with no warning. Now run `python3 payroll/`, as tab completion spells it.
- Right answer: it's never touched, as SPEC.md says of protected commands.
- What it did: it logged "Lowering python3.11  (pid …)", and took it to 10. `history` calls it `python3.11 `, with no script. `protect payroll/` and `protect "python3 payroll/"` are both refused, with exit code 2.

**4. A protected command that sets its own title isn't protected, and nor is what it starts.**
- Input: `protect npm`, and then `npm run payroll`, whose script is a busy `node pay.js`. `ps` shows "npm run payroll". (This one used `--interval 1s`.) Or `protect payroll.pl`, and then `./payroll.pl`, which begins with `$0 = "payroll.pl: March"`.
- Right answer: neither is touched. They're the very commands that were protected, and neither is the exec wrapper that README.md's limits warn of.
- What it did: `node pay.js` went to 5, and the Perl script, logged as `perl`, to 10. `protect` did warn that it hadn't seen the name, even while they ran, and suggested a wrapper.

**5. A run from before `forget` still fills the history through its workers, and the next run is judged by that.**
- Input: tiles.py forks seven workers one after another, each of which sleeps for 1.8 s. After the first has ended, run `forget "python3.11 tiles.py"`. Let the run end, and then start a busy one.
- Right answer: "0 for no earlier runs". The ticket says that a run that starts afterwards has "no points for or against it from earlier runs", and README.md says that a run that's still going isn't counted. NOTES.md does say that a process no watcher had seen is learned from as usual, but also that such a run "never goes into the history as a run".
- What it did: the line came back as "background work in 0 of 5 recent runs", and the new run got -50 for it.
- Workers count as runs without `forget` too. A single run that uses `multiprocessing.Pool(4)` showed as "4 of 5 recent runs", where the ticket's case 3 has 1 of 1.

**6. What an ended run had launched brings a forgotten command back.**
- Input: encode.py opens a window, starts helper.py and ends, all seen by the watcher. helper.py stays. Run `forget "python3.11 encode.py"`. Later, helper.py starts viewer.py. Then start a busy encode.py that launches nothing.
- Right answer: it's judged as a new command. No encode.py ran between `forget` and this one, so all that tied it to the window was learned before `forget` (rule 12). README.md says "What it had already been seen to launch doesn't bring the line back".
- What it did: "launches interactive programs" came back, and the new run was left alone for it.
- The line also came back, with "has started", when I protected the leftover child after `forget`, and when a child that was already protected forked a worker.

**7. `forget` can add to another command's history.**
- Input: `protect "python3.11 encode.py"`. tidy.sh only runs `sure-enough forget "python3.11 encode.py"` and then `true`. With a watcher at `--interval 100ms`, run encode.py and then tidy.sh, twelve times. It depends on timing, and showed in both of two tries.
- Right answer: no line for tidy.sh. "Forgetting one command changes nothing that `history` shows of another" (rule 13).
- What it did: `history` gained "dash tidy.sh: no earlier runs; has started python3.11 encode.py".

### For the owner to decide
README.md or NOTES.md names each of these, and I saw each happen.
- A command's first run was demoted, and the window that it then opened was at nice 5. The same happened to a running launcher once it was forgotten, and `forget` doesn't warn that one is running.
- A command that opens its window with `setsid -f` is never learned as a launcher. Its window was at nice 5 on one run and 10 on the next, and `history` calls it background work.
- Protecting a wrapper that goes straight to `exec` gave a warning, and its job went to 5.
- A session stays lowered while the watcher is suspended, even once its job is protected, and after `kill -9` until another watcher starts.
- An unlisted option's value is saved as the script. `node --redirect-warnings private.txt x.js` is in the history as `node private.txt`, so a private argument can be kept and printed.

Neither names these two.
- If the protected list is a link to another folder, as with managed dotfiles, `watch`, `protect` and `protected` all fail with "access is denied". Linking its whole folder works.
- If the state folder is removed under a running watcher, a second one can start, and the first keeps going. One job then took two steps in the same second, on the same evidence.

## 2027-01-09, second review, at 547a661
I looked where the first review hadn't. The setup was the same, with `--interval 300ms --patience 2s` unless it says otherwise, but every process had its capabilities dropped, so that Linux refused it much of what it refuses an ordinary user. There was still no real desktop, second user, CPU cgroup or reboot. The code is as it was, so I didn't retry the seven bugs above.

These behaved as described:
- sessions: one that began at nice 3, a leader that ends, a closed terminal, a full standard output, a state folder and a log that stop being writable, and `kill -9` partway through putting twelve back
- 60 `protect`s at once, `protected` piped into `unprotect`, CRLF and UTF-8 in the list, empty XDG variables, dangling links for its folder, and bad options
- 2,000 processes, 18,000 sockets, 80,000 arguments against 50 protected commands, and 100,000 commands in the history. None cost over half a second of CPU a look, and memory was steady for 80 s at `--interval 100ms`

### Bugs, worst first

**8. A program that computes and then opens its own window is demoted on every run, though the watcher has seen that window.**
- Input: plot.py computes, and then connects to X11, as a script that ends in `plt.show()` does. Run it with no work to do, so that the watcher sees the window. Then run it with 190 s of work. This was at the default interval and patience.
- Right answer: the second run is left alone. SPEC.md spares one that's known to launch interactive programs, and README.md only warns of a command's *first* run. The same script is left alone if a child opens the window.
- What it did: it logged "Lowering python3.11 plot.py", and **the window opened at nice 5**. At the short settings it opened at nice 10, on the second run and again on the third. `history` only said "background work in 0 of 3 recent runs".

**9. Respelling a protected command exposes the commands that are known to start it.**
- Input: `protect "python3.11 payroll.py"`. month.py computes and then runs payroll.py. After one run, `history` says "has started python3.11 payroll.py", and a long run is left alone. Now change to the spelling that README.md says outlasts an upgrade: `protect payroll.py`, and then `unprotect "python3.11 payroll.py"`. Run month.py again.
- Right answer: it's still left alone. payroll.py was protected throughout, and NOTES.md spares the starter "for as long as that one is protected".
- What it did: month.py went to 10, and **payroll.py ran at nice 10**. `history` still said "has started python3.11 payroll.py".

**10. A running job that was seen to start a command isn't spared when that command is protected afterwards.**
- Input: loop.py runs wages.py, which runs `sleep 1.5`. It then rests for 2 s, computes for 6 s and runs wages.py again. Run `protect wages.py` during the rest.
- Right answer: loop.py is left alone, as it is if `protect` comes while wages.py is running. NOTES.md spares every process that a protected command's descendant "has been seen below", "even if the command is only protected afterwards".
- What it did: loop.py went to 10 after `protect` had returned, and **the second wages.py ran at nice 10**. `protect` warned that nothing had been seen to go by that name, though the watcher had seen it.

**11. A command that was seen to start a known launcher isn't learned as one.**
- Input: menu.py opens viewer.py only if asked to. Ask once, so that `history` says that it launches interactive programs. prep.py computes and then runs menu.py. Run prep.py briefly, and let menu.py stay for 1.2 s and open nothing. Then run prep.py with 6 s of work, and ask for the viewer.
- Right answer: it's left alone. README.md lists as proved that a command seen to start "an interactive program, or a launcher of one, goes into the history as a launcher".
- What it did: `history` had no line for prep.py. Its second run went to 10, and **the window opened at nice 10**.

**12. A protected command whose file name isn't UTF-8 is demoted.**
- Input: a busy löhne.py whose name is in Latin-1, as on an old disk. Start it, and run `protect $'l\xf6hne.py'`.
- Right answer: it's never touched, as with the same name in UTF-8, or else `protect` refuses the name.
- What it did: `protect` exited with 0 and said that it "is protected", with the warning that nothing goes by it, though it was running. **It then went to 10.** So did a compiled program with such a name. The list had other bytes than those given.

**13. A Java program's first argument is saved and printed as its name, and then a known launcher is demoted.**
- Input: Maps computes and then starts viewer.py. Run `java -cp "" Maps s3cret-north`, which is what `-cp "$CLASSPATH"` gives when that's unset. Then run it for longer with `s3cret-south`.
- Right answer: both are `java Maps`, and the second is left alone, as with `-cp .`. NOTES.md says that other arguments "aren't saved or printed". Its exception is for an unlisted option's value, and this isn't one.
- What it did: `history` had "java s3cret-north: launches interactive programs". It logged "Lowering java s3cret-south", and the window opened at nice 5. The same happened with `java @opts s3cret-east`, where the file opts has `-cp . Maps`.

**14. A script inherits the evidence of another with the same file name.**
- Input: a/run.py computes for 4 s on a CPU of its own, and then calls `os.execv` to run `python3 b/run.py`. That computes for 1.35 s beside rival.py.
- Right answer: it stays at 0, as it does if it's called b/other.py. NOTES.md says that a process that runs another program "starts with no evidence, even if the two have the same file name".
- What it did: b/run.py went to 5, on "224 for 4.4s in long bursts", which is longer than it ever ran.

**15. A job that does its work in short-lived threads is never busy.**
- Input: thr.py computes for 200 s without a pause, in one thread after another that each last 1 s. This was at the default interval and patience.
- Right answer: it's demoted, like the same work in one thread beside it. NOTES.md counts a process as busy by its work and waiting. README.md's limits only name very short *processes*.
- What it did: it used more CPU than the one-thread job, stayed at 0, and was never mentioned in the log. `history` said "background work in 0 of 1", which counts against its next run. With threads of 80 ms at the short settings, `--sessions` didn't lower its session either.

### For the owner to decide
README.md or NOTES.md names each of these, or gives the rule that leads to it. I saw each happen.
- If payroll.py is only protected after a run of month.py was seen to start it, month.py's next run is demoted, and payroll.py ran at nice 10.
- `protect "python3 batch.py"` succeeded with no warning while batch.py ran. It ended before the next look (`--interval 1s`), and the child that it had been seen to start went to 10, in spite of rule 8. The spelling `python3.11 batch.py` spared it.
- A new version of the interpreter makes a known launcher a new command. `python3.12 menu.py` went to 15, and so did its window.
- A launcher isn't learned if its window's program can't be inspected, as when that turns off core dumps with `prctl` to guard passwords. Its second run's window was at nice 10.
- A windowed program's busy helper is demoted if it's another executable, as some browsers' renderers are. One went to 10.
- A command that execs its windowed program while the watcher is being restarted isn't learned, though both stages were seen. Its next window was at nice 10.
- A job with two busy threads, alone on its CPU, went to 15 because two other processes crowded a different CPU. Each step helped nobody.

Neither names these.
- `timeout 600 python3 enc.py`, in a script in a terminal's foreground, went to 19 while the script waited for it. `timeout` gives it a process group of its own. Without `timeout` it's left alone.
- A Wayland connection only counts if its socket's name begins with `wayland-`. A stand-in with `WAYLAND_DISPLAY` set to a socket called kiosk-0 went to 10 while it was connected.
- `protect payroll.py` doesn't cover that same file when it's run through a link called pay, or as `python3 -m payroll`. Both went to 10.
- `history >/dev/full` and `protected >/dev/full` exit with 101, where NOTES.md gives 1 for any other failure.
