axis os:       linux, macos, windows
axis compiler: gcc, clang, msvc
axis database: postgres, mysql, sqlite
axis build:    debug, release
axis checks:   none, asan

forbid compiler=msvc os=linux,macos
forbid compiler=gcc  os=macos
forbid checks=asan   os=windows

require os=linux compiler=gcc database=postgres build=release checks=none  # what we ship
require os=windows compiler=msvc build=release

time 6m                  # every job
time os=windows 9m       # and this much more
time os=macos 4m
time checks=asan 12m
time build=release 2m30s
