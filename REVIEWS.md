# Reviews

## 2027-01-09, at 063c5bc
I read the code and its claims, and ran the built program on real processes with `watch --interval 300ms --patience 2s --under PID`. Jobs shared one CPU with a busy, protected rival.py. viewer.py is a stand-in that connects to an X11 socket. Everything ran as root, with no real desktop, CPU cgroups or reboot.

These behaved as described:
- `forget` with wrong command lines, odd and look-alike names, and names taken from what `history` prints
- a lowered session through `kill -9`, SIGQUIT, a stopped job, a new window, a `forget` and an unreadable protected list
- history.json, processes.json and forgotten.json cut short, `nohup`, and several forms of TZ
- 3,000 threads and a chain of 300 processes, beside others that keep starting and ending

### Bugs, worst first

**1. A command that leads to a protected one through an exec or a helper is demoted again, and the protected one inherits that.**
- Input: `protect payroll.py`. month.py computes, and then calls `os.execv("/bin/sh", ["sh", "finish.sh"])`. finish.sh runs `python3 payroll.py` and then `true`. Run month.py briefly, so that the watcher sees each stage. Then run it for long enough to be convincing.
- Right answer: the second run is left alone. README.md says that it never demotes "any command that it has seen start" a protected one, and listed the exec case as proved. It is left alone if month.py calls `subprocess.run` instead, or if finish.sh opens a window instead.
- What it did: `history` had "has started payroll.py" for `dash finish.sh` only. The second run went to 5 and then 10, and **payroll.py ran at nice 10**.
- The same happened when month.py started a script in the background, was seen above it, and ended before the script reached payroll.py.

**2. A known launcher is demoted if its file is renamed while it runs, as by an upgrade that keeps a backup.**
- Input: `maps` is a compiled program that computes and then starts viewer.py. After one run, `history` says "maps: launches interactive programs". Start it again, wait for "Leaving maps … alone", and run `install -b new maps`.
- Right answer: it stays at 0. It's the same process running the same program, and SPEC.md says that one known to launch interactive programs is left alone.
- What it did: it logged "Lowering maps~" for that same pid, twice, and **the window opened at nice 10**.

**3. A protected script is demoted if it's run with a slash after its name.**
- Input: payroll is a folder with a `__main__.py`. Run `python3 payroll` once. `protect payroll` then succeeds with no warning. Now run `python3 payroll/`, as tab completion spells it.
- Right answer: it's never touched, as SPEC.md says of protected commands.
- What it did: it logged "Lowering python3.11  (pid …)", and took it to 10. `history` calls it `python3.11 `, with no script. `protect payroll/` and `protect "python3 payroll/"` are both refused, with exit code 2.

**4. A protected command that sets its own title isn't protected, and nor is what it starts.**
- Input: `protect npm`, and then `npm run payroll`, whose script is a busy `node pay.js`. `ps` shows "npm run payroll". (This one used `--interval 1s`.) Or `protect payroll.pl`, and then `./payroll.pl`, which begins with `$0 = "payroll.pl: March"`.
- Right answer: neither is touched. They're the very commands that were protected, and neither is the exec wrapper that README.md's limits warn of.
- What it did: `node pay.js` went to 5, and the Perl script, logged as `perl`, to 10. `protect` did warn that it hadn't seen the name, even while they ran, and suggested a wrapper.

**5. A run from before `forget` still fills the history through its workers, and the next run is judged by that.**
- Input: tiles.py forks seven workers one after another, each of which sleeps for 1.8 s. After the first has ended, run `forget "python3.11 tiles.py"`. Let the run end, and then start a busy one.
- Right answer: "0 for no earlier runs". The ticket says that a run that starts afterwards has "no points for or against it from earlier runs", and README.md says that a run that's still going isn't counted. NOTES.md does say that a process no watcher had seen is learned from as usual, but also that such a run "never goes into the history as a run".
- What it did: the line came back as "background work in 0 of 5 recent runs", and the new run got -50 for it.
- Workers count as runs without `forget` too. A single run that uses `multiprocessing.Pool(4)` showed as "4 of 5 recent runs", where the ticket's case 3 has 1 of 1.

**6. What an ended run had launched brings a forgotten command back.**
- Input: encode.py opens a window, starts helper.py and ends, all seen by the watcher. helper.py stays. Run `forget "python3.11 encode.py"`. Later, helper.py starts viewer.py. Then start a busy encode.py that launches nothing.
- Right answer: it's judged as a new command. No encode.py ran between `forget` and this one, so all that tied it to the window was learned before `forget` (rule 12). README.md says "What it had already been seen to launch doesn't bring the line back".
- What it did: "launches interactive programs" came back, and the new run was left alone for it.
- The line also came back, with "has started", when I protected the leftover child after `forget`, and when a child that was already protected forked a worker.

**7. `forget` can add to another command's history.**
- Input: `protect "python3.11 encode.py"`. tidy.sh only runs `sure-enough forget "python3.11 encode.py"` and then `true`. With a watcher at `--interval 100ms`, run encode.py and then tidy.sh, twelve times. It depends on timing, and showed in both of two tries.
- Right answer: no line for tidy.sh. "Forgetting one command changes nothing that `history` shows of another" (rule 13).
- What it did: `history` gained "dash tidy.sh: no earlier runs; has started python3.11 encode.py".

### For the owner to decide
README.md or NOTES.md names each of these, and I saw each happen.
- A command's first run was demoted, and the window that it then opened was at nice 5. The same happened to a running launcher once it was forgotten, and `forget` doesn't warn that one is running.
- A command that opens its window with `setsid -f` is never learned as a launcher. Its window was at nice 5 on one run and 10 on the next, and `history` calls it background work.
- Protecting a wrapper that goes straight to `exec` gave a warning, and its job went to 5.
- A session stays lowered while the watcher is suspended, even once its job is protected, and after `kill -9` until another watcher starts.
- An unlisted option's value is saved as the script. `node --redirect-warnings private.txt x.js` is in the history as `node private.txt`, so a private argument can be kept and printed.

Neither names these two.
- If the protected list is a link to another folder, as with managed dotfiles, `watch`, `protect` and `protected` all fail with "access is denied". Linking its whole folder works.
- If the state folder is removed under a running watcher, a second one can start, and the first keeps going. One job then took two steps in the same second, on the same evidence.
