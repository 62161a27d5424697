// For tests: rackpoll on a pretend clock, so that a wait of an hour is exact and takes no time.
// The device is in hosts/fake_time.py. Each request tells it the time, in 8 bytes at the front, and
// it lets time pass by sending a datagram of 2 bytes, which is a number of milliseconds.
#define _POSIX_C_SOURCE 200809L
#include <poll.h>
#include <stdint.h>
#include <stdlib.h>
#include <sys/socket.h>
#include <time.h>
#include <unistd.h>

static int64_t fake_ms;

static int fake_clock_gettime(struct timespec *now) {
  *now = (struct timespec){.tv_sec = fake_ms / 1000, .tv_nsec = fake_ms % 1000 * 1000000};
  return 0;
}

static unsigned fake_sleep(unsigned seconds) {
  fake_ms += 1000 * (int64_t)seconds;
  return 0;
}

static ssize_t fake_send(int device, void *data, size_t size, int flags) {
  struct iovec parts[] = {{&fake_ms, sizeof fake_ms}, {data, size}};
  return sendmsg(device, &(struct msghdr){.msg_iov = parts, .msg_iovlen = 2}, flags) < 0 ? -1 : (ssize_t)size;
}

static int fake_poll(struct pollfd *device, nfds_t count, int timeout_ms) {
  int64_t deadline = fake_ms + timeout_ms;
  for (;;) {
    if (poll(device, count, 30000) != 1) abort();  // The test has stopped answering.

    uint8_t bytes[3];
    if (recv(device->fd, bytes, sizeof bytes, MSG_PEEK) != 2) return 1;
    if (recv(device->fd, bytes, sizeof bytes, 0) != 2) abort();
    fake_ms += bytes[0] << 8 | bytes[1];
    if (fake_ms > deadline) {
      fake_ms = deadline;
      return 0;
    }
  }
}

#define clock_gettime(clock, now) fake_clock_gettime(now)
#define sleep fake_sleep
#define send fake_send
#define poll fake_poll
#include "rackpoll.c"
