// For tests: rackpoll on a socket whose first send fails with "connection refused". Later ones work.
#define _POSIX_C_SOURCE 200809L
#include <errno.h>
#include <stdbool.h>
#include <sys/socket.h>

static ssize_t fake_send(int device, const void *data, size_t size, int flags) {
  static bool has_failed;
  if (has_failed) return send(device, data, size, flags);

  has_failed = true;
  errno = ECONNREFUSED;
  return -1;
}

#define send fake_send
#include "rackpoll.c"
