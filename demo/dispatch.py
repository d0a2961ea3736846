"""A dispatch server that has lost three of its four cranes, each in another way. It lasts 30 s."""
import os
import select
import socket
import time

os.closerange(3, 1024)
loop = select.epoll()
listener = socket.create_server(("127.0.0.1", 0))
loop.register(listener, select.EPOLLIN)
deadline = time.monotonic() + 30

if os.fork() == 0:
    cranes = [socket.create_connection(listener.getsockname()) for _ in range(4)]
    for crane in cranes:
        crane.send(b"lifted box 17\n")
    time.sleep(30)
    os._exit(0)

healthy, forgotten, once, moved = [listener.accept()[0] for _ in range(4)]
loop.register(healthy, select.EPOLLIN)
loop.register(once, select.EPOLLIN | select.EPOLLONESHOT)

# This one is closed while a copy keeps it alive, and the next file to be opened gets its number.
loop.register(moved, select.EPOLLIN | select.EPOLLET)
copy = moved.dup()
moved.close()
log = open(__file__)

while time.monotonic() < deadline:
    for number, _ in loop.poll(1):
        if number == healthy.fileno():
            healthy.recv(100)
