# Daylight Turnaround Calculator

A command that reads a GPX track, and finds the farthest point where a walker can turn around and
still be back before sunset.
