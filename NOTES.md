# Notes

## Open questions
The spec is a short brief. Where it's silent, the program takes the side that demotes less, since a demotion can't be undone.
- **Is a long job in a terminal's foreground background work?** Taken as no, since someone may be waiting for it. It can be demoted once it's in the background.
- **Does protecting a command protect what it starts?** Taken as yes, since a protected script's work is done by its children. What starts it is left alone too, or its next run would inherit a demotion.
- **Is the machine crowded if background jobs only crowd each other?** Taken as yes. One job whose threads only crowd each other doesn't count.

## Rules that must always hold
1. Nothing is demoted unless the machine was measured to be crowded, and there's enough evidence that it's background work.
2. Past history alone never gets a process demoted.
3. A command that I've protected is never touched.
4. A program that I'm using, or one that's known to launch such programs, is left alone.
5. Priority goes down one step at a time, never goes up, and only changes for my own processes.
6. Every demotion is explained in writing before it's made, and a dry run makes none.
