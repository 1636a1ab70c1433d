"""A stand-in for a window: a connection to a socket that's named as X11's are."""
import os
import socket

sockets = []  # They stay open until the process ends.


def open_window():
    server, client = socket.socket(socket.AF_UNIX), socket.socket(socket.AF_UNIX)
    server.bind(f"\0/test/.X11-unix/X{os.getpid()}")
    server.listen()
    client.connect(server.getsockname())
    sockets.extend([server, client, server.accept()[0]])
