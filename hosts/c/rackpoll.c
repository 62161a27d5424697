// Reads one table from a device over UDP, and prints it with tabs between its columns. This program
// keeps the socket and the timer, and the library does the rest.
#define _POSIX_C_SOURCE 200809L
#include <errno.h>
#include <netdb.h>
#include <poll.h>
#include <stdio.h>
#include <stdlib.h>
#include <string.h>
#include <sys/socket.h>
#include <time.h>
#include <unistd.h>
#include "racktables.h"

enum { BATCH_SIZE = 20, TRIES = 3, TIMEOUT_MS = 1000 };

// These make lists that the library reads in place, so their capacity is 0.
#define LIST(type, ...) {(type[]){__VA_ARGS__}, sizeof((type[]){__VA_ARGS__}) / sizeof(type), 0}
#define KEY(...) LIST(racktables_KeyField, __VA_ARGS__)
#define COLUMNS(...) LIST(racktables_U32List, __VA_ARGS__)
#define FIELD(name) {.kind = racktables_KeyField_##name}
#define OID(...) LIST(uint32_t, __VA_ARGS__)

typedef struct {
  const char *name, *heading;
  racktables_Layout layout;
} Known;

static const Known known_tables[] = {
  {"ports", "port\tname\tstatus\tbytes in", {
    .key = KEY(FIELD(number)),
    .columns = COLUMNS(OID(1, 3, 6, 1, 2, 1, 2, 2, 1, 2),        // ifDescr
                       OID(1, 3, 6, 1, 2, 1, 2, 2, 1, 8),        // ifOperStatus
                       OID(1, 3, 6, 1, 2, 1, 31, 1, 1, 1, 6)),   // ifHCInOctets
  }},
  {"neighbors", "port\taddress\thardware", {
    .key = KEY(FIELD(number), FIELD(ipv4)),
    .columns = COLUMNS(OID(1, 3, 6, 1, 2, 1, 4, 22, 1, 2)),      // ipNetToMediaPhysAddress
  }},
  {"power", "line\tvolts\twatts", {
    .key = KEY(FIELD(number)),
    .columns = COLUMNS(OID(1, 3, 6, 1, 2, 1, 33, 1, 4, 4, 1, 2),   // upsOutputVoltage
                       OID(1, 3, 6, 1, 2, 1, 33, 1, 4, 4, 1, 4)),  // upsOutputPower
  }},
  {"checks", "check\toutput", {
    .key = KEY(FIELD(string)),
    .columns = COLUMNS(OID(1, 3, 6, 1, 4, 1, 8072, 1, 3, 2, 3, 1, 1)),  // nsExtendOutput1Line
  }},
};

// Prints a text from the library, and frees it.
static void put(FILE *out, racktables_Text text, char after) {
  fprintf(out, "%.*s%c", (int)text.size, text.data, after);
  racktables_drop_Text(&text);
}

static void print_key(racktables_KeyPartList key) {
  for (size_t k = 0; k < key.size; k++) put(stdout, racktables_format_key_part(&key.data[k]), '\t');
}

static void print_cell(const racktables_Cell *cell, char after) {
  if (cell->kind == racktables_Cell_present) put(stdout, racktables_format_value(&cell->present), after);
  else printf("%c%c", cell->kind == racktables_Cell_missing ? '-' : '?', after);
}

static void print_table(const racktables_Table *table) {
  for (size_t r = 0; r < table->rows.size; r++) {
    const racktables_Row *row = &table->rows.data[r];
    print_key(row->key);
    for (size_t c = 0; c < row->cells.size; c++) print_cell(&row->cells.data[c], c + 1 < row->cells.size ? '\t' : '\n');
  }
}

static int64_t now_ms(void) {
  struct timespec now;
  clock_gettime(CLOCK_MONOTONIC, &now);
  return (int64_t)now.tv_sec * 1000 + now.tv_nsec / 1000000;
}

// All requests share one counter, so that a late reply can't pass for another's.
static int32_t next_id(void) {
  static uint32_t last_id;
  return (int32_t)(++last_id & INT32_MAX);
}

// Returns true if the packet is the reply that `reader` is waiting for.
typedef bool Accepts(void *reader, racktables_Bytes packet);

// Sends a request until a reply is accepted. Returns false, with errno set, if none comes.
static bool exchange(int device, racktables_U8List request, Accepts *accepts, void *reader) {
  static uint8_t packet[65536];
  for (int try = 0; try < TRIES; try++) {
    if (send(device, request.data, request.size, 0) < 0) return false;

    // Stray packets don't extend the wait.
    int64_t deadline = now_ms() + TIMEOUT_MS, left;
    while ((left = deadline - now_ms()) > 0) {
      int ready = poll(&(struct pollfd){.fd = device, .events = POLLIN}, 1, (int)left);
      if (ready == 0) break;
      ssize_t size = ready < 0 ? -1 : recv(device, packet, sizeof packet, 0);
      if (size < 0) return false;
      if (accepts(reader, (racktables_Bytes){packet, (size_t)size})) return true;
    }
  }

  errno = ETIMEDOUT;
  return false;
}

static bool walk_accepts(void *walk, racktables_Bytes packet) {
  racktables_Receipt receipt = racktables_Walk_receive(walk, packet);
  if (receipt.kind == racktables_Receipt_undecodable) put(stderr, racktables_ReplyError_message(receipt.undecodable), '\n');
  return receipt.kind == racktables_Receipt_accepted;
}

// Walks as far as the device allows. Returns false, and makes no walk, if it can't be started.
static bool run(int device, const racktables_Settings *settings, const racktables_Layout *layout, racktables_Walk *walk) {
  racktables_WalkOrSetupError made = racktables_Walk_new(settings, layout);
  if (made.kind == racktables_WalkOrSetupError_failed) {
    put(stderr, racktables_SetupError_message(&made.failed), '\n');
    return false;
  }

  *walk = made.ok;
  for (bool goes_on = true; goes_on;) {
    racktables_Step step = racktables_Walk_next_request(walk, next_id());
    goes_on = step.kind == racktables_Step_send && exchange(device, step.send, walk_accepts, walk);
    if (step.kind == racktables_Step_send && !goes_on) perror("no reply");
    if (step.kind == racktables_Step_failed) put(stderr, racktables_WalkError_message(&step.failed), '\n');
    if (step.kind == racktables_Step_used_id) fputs("the walk has used every request id\n", stderr);
    racktables_drop_Step(&step);
  }

  return true;
}

// Returns true if the table is complete.
static bool show_table(int device, const racktables_Settings *settings, const Known *known) {
  racktables_Walk walk;
  if (!run(device, settings, &known->layout, &walk)) return false;

  racktables_Table table = racktables_Walk_table(&walk);
  puts(known->heading);
  print_table(&table);
  bool is_complete = table.is_complete;
  racktables_drop_Table(&table);
  racktables_drop_Walk(&walk);
  return is_complete;
}

// Returns a socket that only hears from this device, or else says why not and returns -1.
static int connect_to(const char *host, const char *port) {
  // getaddrinfo would keep just a number's low 16 bits. A name such as "snmp" is left to it.
  char *rest;
  long number = strtol(port, &rest, 10);
  if (*rest == '\0' && (number < 1 || number > 65535)) {
    fprintf(stderr, "%s: a port is a number from 1 to 65535\n", port);
    return -1;
  }

  struct addrinfo *found;
  int problem = getaddrinfo(host, port, &(struct addrinfo){.ai_socktype = SOCK_DGRAM}, &found);
  if (problem) {
    fprintf(stderr, "%s: %s\n", host, gai_strerror(problem));
    return -1;
  }

  int device = socket(found->ai_family, SOCK_DGRAM, 0);
  if (device < 0 || connect(device, found->ai_addr, found->ai_addrlen) < 0) {
    perror(host);
    if (device >= 0) close(device);
    device = -1;
  }

  freeaddrinfo(found);
  return device;
}

int main(int argc, char **argv) {
  const Known *known = NULL;
  for (size_t i = 0; argc == 6 && i < sizeof known_tables / sizeof *known_tables; i++) {
    if (strcmp(argv[5], known_tables[i].name) == 0) known = &known_tables[i];
  }

  if (!known || (strcmp(argv[3], "v1") != 0 && strcmp(argv[3], "v2c") != 0)) {
    fputs("usage: rackpoll HOST PORT v1|v2c COMMUNITY ports|neighbors|power|checks\n", stderr);
    return 2;
  }

  int device = connect_to(argv[1], argv[2]);
  if (device < 0) return 1;

  racktables_Settings settings = {
    .version = strcmp(argv[3], "v1") == 0 ? racktables_Version_v1 : racktables_Version_v2c,
    .community = {(uint8_t *)argv[4], strlen(argv[4]), 0},
    .batch_size = BATCH_SIZE,
  };

  bool is_complete = show_table(device, &settings, known);
  close(device);

  // The flush alone wouldn't report an earlier write that failed.
  if (fflush(stdout) != 0 || ferror(stdout)) {
    fputs("the table couldn't be written\n", stderr);
    return 1;
  }

  return is_complete ? 0 : 1;
}
