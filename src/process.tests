import ./samples { sample }

expect sample(9, "ffmpeg -i council.mov out.mp4").command() == "ffmpeg"
expect sample(9, "python3.11 -u /srv/tiles.py north").command() == "python3.11 tiles.py"
expect sample(9, "python3 -m http.server").command() == "python3 http.server"
expect sample(9, "python3 -c print(password)").command() == "python3"
expect sample(9, "python3").command() == "python3"
expect Process { ..sample(9, "ssh-agent"), executable: none }.command() == "ssh-agent"

test "a process is as favored as its most favored thread" {
  threads: Threads = [Thread { id: 9, nice: 10 }, Thread { id: 10, nice: 3 }]
  expect Process { ..sample(9, "ffmpeg"), threads }.nice() == 3
}
