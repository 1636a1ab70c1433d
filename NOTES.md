# Notes

## Open questions
The spec is a short brief. Where it's silent, the program takes the side that demotes less, since a process's demotion can't be undone. No question is open.

## Rules that must always hold
1. Nothing is demoted unless the machine was measured to be crowded, and there's enough evidence that it's background work.
2. Past history alone never gets a process demoted.
3. A command that I've protected is never touched, though a newcomer to a lowered session shares it until the next look. The same goes for rules 4, 5 and 8.
4. A program that I'm using, or one that's known to launch such programs, is left alone.
5. Priority goes down one step at a time, and only for my own processes. A process's own priority never goes up.
6. Every demotion is explained in writing before it's made, and a dry run makes none.
7. Restarting the watcher never exposes a process that it knew to leave alone.
8. Once I've protected a command, nothing that it was seen to start is demoted.
9. No process's own priority is lowered for waiting outside its own scheduling group.
10. While the watcher runs, no session that it lowered stays lowered past a look that finds something protected or in use in it.
11. Every session that it lowers is put back to just what it was, even after `kill -9`, unless someone else has changed it.
12. Once `forget` has succeeded, a new run of that command isn't judged by what was forgotten.
13. Forgetting one command changes nothing that `history` shows of another.
14. A command that has been seen with a window isn't demoted on a later run, unless I've had it forgotten.
15. A protected command is never demoted because of a final slash, or a title that begins with its name.
16. A command that was seen to lead to a protected one isn't demoted while that one stays on my list, whatever I forget.

## Other rules
- A long job in a terminal's foreground isn't background work, since someone may be waiting for it. It can be demoted once it's in the background.
- One in the foreground of a text console can be demoted if its input and output are all redirected, since it looks just like the jobs of a desktop that was started from that console.
- Protecting a command protects what it starts, since a protected script's work is done by its children. What starts it is left alone too, or its next run would inherit a demotion.
- Background jobs that only crowd each other count as contention. One job whose threads only crowd each other doesn't.
- A process has the priority of its most favored thread. Waiting is counted thread by thread, so a job whose busy threads have a lower priority than its resting ones isn't demoted. An idle (SCHED_IDLE) thread's waiting never counts.
- There's only one demotion at a look, of the most convincing job or of its session, and contention is then measured again for all jobs and sessions.
- A demotion covers all of a process's threads, but not the children that it already has. They're judged by themselves.
- A cgroup is never changed, and a session is only lowered with `--sessions`.
- A process in a CPU cgroup is still in its session, though the session's value doesn't apply to it there. So it can hold the session back, and has to be convincing if it's busy, but its own waiting never gets the session lowered.
- A session's contention is measured for each job in it, before it's convincing too. So one job has to have waited at all three looks, and be convincing at the last. A step is made for the most convincing such job. Threads' own nice values make no difference to it, and those in a CPU cgroup count as being in a session at 0. Waiting in a session whose value can't be read counts for nobody.
- A shell's script is a file if it's named on the command line, and isn't in /dev/fd, /proc or standard input. With fish and nu, no option may come before it. Launchers that aren't shells, such as sudo and tmux, always hold a session back.
- A session's step spends the evidence and the readings even if the system refuses it. It isn't made unless it could first be saved in sessions.json.
- A session that's due to be put back stays due until the system allows it, and takes no step meanwhile. That's tried at each look. If the system still refuses when the watcher stops, it's left to the next one.
- A session is put back before the log says so. A line that can't be written then is written at a later look, or only printed if the watcher is starting or stopping, or its look has failed.
- A session's value counts as someone else's if it isn't the one that the watcher gave it. A change that's undone before the watcher sees it doesn't count.
- Cgroups that the CPU controller doesn't reach don't divide processes, and autogroups only apply in the root CPU cgroup. A process's group is unknown if its threads are in different ones. Its waiting counts for nobody while its group is unknown, or at the look after it has moved.
- A job is said to crowd other groups if their waiting, at any priority, would make a reading crowded, and its own group's doesn't.
- A command is its program's file name, plus the script's name for a well-known interpreter. Other arguments aren't saved or printed, though the value of an interpreter's option that src/script.stet doesn't list can be taken for the script.
- Slashes at the end of a process's argument make no difference to its name, or to protection. `protect` still refuses a command that ends in one.
- A protected command is matched without its folder, against a process's name, its program, each of its arguments and the first word of its title, less any folder and a final colon. If it has several words, all have to match, and each may then be any word of the title, or of an argument that has spaces, with or without quotes.
- `protect` warns on standard error, once for each command that it's given, whether that's new or already listed. Its own process and those above it don't count as running, though what those came from does count. If the history, processes.json or /proc can't be read, that counts as having no matches, and the exit code is still 0.
- When a command leaves the protected list, contention is measured again for all jobs. So it's still safe if an editor takes less than two intervals to save the list.
- A well-known shell's own priority is never lowered, even while it runs a script. It's known by its file's name, the kernel's name for it, or the name that it was started by.
- Any TCP connection to a port from 6000 to 6063 counts as a window, since those are X11's.
- A process is interactive for life once it has had a window, or has slept in a terminal's foreground with no child to wait for. So is a descendant of a windowed program that runs the same executable, such as a browser's tab. Every process that one of those has been seen below is a launcher for life, even if those in between have ended. So are the commands that started a launcher, and those that an interactive process or a launcher was seen to run before an exec.
- A command is a launcher once it has been seen with a window itself. Having only waited in a terminal's foreground, or been a windowed program's helper, doesn't make it one.
- A protected command's descendants stay protected after it has ended or run another program, and so does what they start later. So does every process that one of those has been seen below, but not that one's other children. That holds even if the command is only protected afterwards.
- A command that was seen to start one that was protected at the time is left alone on its later runs too, for as long as that one is protected. It has started whatever comes from it by any chain of starts and execs that was seen, even if it had ended by then. An exec also counts if one watcher saw the process before it, and the next one after.
- A process that runs another program starts with no evidence, even if the two have the same file name.
- A process is busy at a look if its work, plus the waiting of the thread that waited longest, fills three quarters of the time. It also is if one thread never slept.
- A run goes into the history when it's seen to end, if it was watched for half of the patience. It was background work if it was busy for three quarters of that time and never interactive.
- `forget` takes away a command's runs, that it launches interactive programs, and that it has started any command that isn't on the protected list at that moment, spelled as `history` has it. Later changes to the list neither bring those back nor take away the ones that it kept. A running process keeps its own reasons to be left alone, and what it comes from. One that only the history spared can be demoted from the next look.
- A run that's still going when its command is forgotten only counts for what it's first seen to do later. It never goes into the history as a run, and neither the interactive programs that it had launched nor the window that it had open brings the line back. But it's learned if it goes on to launch another interactive or protected program, or to open a window after a look that found it with none.
- If `forget` took away that a command had started another, protecting that one again doesn't bring it back through a process that was already running it. A process that's protected for the first time after `forget` does count against the commands that led to it.
- A process that a watcher had seen before `forget` belongs to an earlier run, even if its end is only seen afterwards. One that no watcher had seen is learned from as usual.
- If control characters make two names look alike in `history`, `forget` refuses that spelling unless it's really one of them. It also takes a name with its real characters.
- A look fails if forgotten.json can't be read, or if what it lists can't be taken out of history.json and processes.json. A damaged one also stops `history` and `forget`.
- Leaving a process alone is only explained if the evidence against it is enough, and once for each reason between steps. So is leaving its session alone, crowded or not, unless the process itself is the reason.
- processes.json covers every process that the watcher sees, whatever `--under` says, apart from the kernel's threads. What it has never passes to another process with the same pid, before or after a reboot. A process leaves it at the first look after its end, and a look that finds nothing new doesn't write it. It has no arguments beyond those in a command's name or on the protected list.
- A dry run writes the history, processes.json and the log as usual. Since nothing changes, it keeps proposing the same step.
- Only one watcher runs for each state folder. A damaged history or processes.json keeps it from starting, though it first puts back what the last one left lowered. A damaged sessions.json keeps all but a dry run from starting.
- If the protected list can't be read or the log can't be written, nothing is demoted. A watcher that's already running says so once, and keeps trying.
- With `--sessions`, a line that can't be printed is dropped, since it's in the log. Stopped output delays the exit by at most 5 seconds.
- The exit code is 2 for a wrong command line, and 1 for any other failure. A signal stops the watcher once it has finished its look and put its sessions back.
