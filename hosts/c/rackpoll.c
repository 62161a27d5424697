// Reads one table from a device over UDP, or its traffic from two polls, and prints it with tabs
// between its columns. This program keeps the socket and the timer, and the library does the rest.
#define _POSIX_C_SOURCE 200809L
#include <errno.h>
#include <fcntl.h>
#include <netdb.h>
#include <poll.h>
#include <signal.h>
#include <stdio.h>
#include <stdlib.h>
#include <string.h>
#include <sys/socket.h>
#include <time.h>
#include <unistd.h>
#include "racktables.h"

enum {
  BATCH_SIZE = 20,
  TIMEOUT_MS = 1000,       // For each try.
  TRIES = 3,
  TRIES_WHEN_SMALLER = 1,  // For the request that follows asking for less.
  MAX_REPLIES = 10000,     // For each walk, so that no device can keep one going forever.
  MAX_WAIT_SECONDS = 3600,
};

// ---- The tables ----

// These make lists that the library reads in place, so their capacity is 0.
#define LIST(type, ...) {(type[]){__VA_ARGS__}, sizeof((type[]){__VA_ARGS__}) / sizeof(type), 0}
#define KEY(...) LIST(racktables_KeyField, __VA_ARGS__)
#define FIELD(name) {.kind = racktables_KeyField_##name}
#define OID(...) LIST(uint32_t, __VA_ARGS__)

typedef racktables_Text Format(const racktables_Value *value);

// Writes a string of six bytes as a hardware address, even if they look like text.
static racktables_Text format_hardware(const racktables_Value *value) {
  racktables_KeyPart address = {.kind = racktables_KeyPart_mac};
  if (value->kind != racktables_Value_octets || value->octets.size != sizeof address.mac.data) {
    return racktables_format_value(value);
  }

  memcpy(address.mac.data, value->octets.data, sizeof address.mac.data);
  return racktables_format_key_part(&address);
}

typedef struct {
  const char *heading;
  racktables_U32List oid;
  racktables_Role role;  // What it is when two polls are compared.
  Format *format;        // How its values are printed.
} Column;

enum { MAX_COLUMNS = 3 };

// All that rackpoll knows about a table. Any columns that it doesn't use have no heading.
typedef struct {
  const char *name, *key_heading;
  racktables_KeyFieldList key;
  Column columns[MAX_COLUMNS];
} Description;

// A counter's ceiling is the most that it can gain in a second.
#define COUNTER(ceiling) {.kind = racktables_Role_counter, .counter = ceiling}
#define MARKER {.kind = racktables_Role_marker}
#define PLAIN {.kind = racktables_Role_plain}

#define IF_DESCR OID(1, 3, 6, 1, 2, 1, 2, 2, 1, 2)
#define IF_OPER_STATUS OID(1, 3, 6, 1, 2, 1, 2, 2, 1, 8)
#define IF_IN_OCTETS OID(1, 3, 6, 1, 2, 1, 2, 2, 1, 10)
#define IF_OUT_OCTETS OID(1, 3, 6, 1, 2, 1, 2, 2, 1, 16)
#define IF_HC_IN_OCTETS OID(1, 3, 6, 1, 2, 1, 31, 1, 1, 1, 6)
#define IF_HC_OUT_OCTETS OID(1, 3, 6, 1, 2, 1, 31, 1, 1, 1, 10)
#define IP_NET_TO_MEDIA_PHYS_ADDRESS OID(1, 3, 6, 1, 2, 1, 4, 22, 1, 2)
#define UPS_OUTPUT_VOLTAGE OID(1, 3, 6, 1, 2, 1, 33, 1, 4, 4, 1, 2)
#define UPS_OUTPUT_POWER OID(1, 3, 6, 1, 2, 1, 33, 1, 4, 4, 1, 4)
#define NS_EXTEND_OUTPUT_1_LINE OID(1, 3, 6, 1, 4, 1, 8072, 1, 3, 2, 3, 1, 1)

static const Description known_tables[] = {
  {"ports", "port", KEY(FIELD(number)), {
    {"name", IF_DESCR, PLAIN, racktables_format_value},
    {"status", IF_OPER_STATUS, PLAIN, racktables_format_value},
    {"bytes in", IF_HC_IN_OCTETS, PLAIN, racktables_format_value},
  }},
  {"neighbors", "port\taddress", KEY(FIELD(number), FIELD(ipv4)), {
    {"hardware", IP_NET_TO_MEDIA_PHYS_ADDRESS, PLAIN, format_hardware},
  }},
  {"power", "line", KEY(FIELD(number)), {
    {"volts", UPS_OUTPUT_VOLTAGE, PLAIN, racktables_format_value},
    {"watts", UPS_OUTPUT_POWER, PLAIN, racktables_format_value},
  }},
  {"checks", "check", KEY(FIELD(string)), {
    {"output", NS_EXTEND_OUTPUT_1_LINE, PLAIN, racktables_format_value},
  }},
};

// Version 1 can't carry the 64-bit counters.
static const Description traffic_by_version[] = {
  [racktables_Version_v1] = {"traffic", "port", KEY(FIELD(number)), {
    {"name", IF_DESCR, MARKER, racktables_format_value},
    {"bytes in/s", IF_IN_OCTETS, COUNTER(150000000), racktables_format_value},
    {"bytes out/s", IF_OUT_OCTETS, COUNTER(150000000), racktables_format_value},
  }},
  [racktables_Version_v2c] = {"traffic", "port", KEY(FIELD(number)), {
    {"name", IF_DESCR, MARKER, racktables_format_value},
    {"bytes in/s", IF_HC_IN_OCTETS, COUNTER(50000000000), racktables_format_value},
    {"bytes out/s", IF_HC_OUT_OCTETS, COUNTER(50000000000), racktables_format_value},
  }},
};

static size_t column_count(const Description *description) {
  size_t count = 0;
  while (count < MAX_COLUMNS && description->columns[count].heading) count++;
  return count;
}

// ---- Printing ----

// Prints a text from the library, and frees it.
static void put(FILE *out, racktables_Text text, char after) {
  fprintf(out, "%.*s%c", (int)text.size, text.data, after);
  racktables_drop_Text(&text);
}

static void print_heading(const Description *description) {
  fputs(description->key_heading, stdout);
  for (size_t c = 0; c < column_count(description); c++) printf("\t%s", description->columns[c].heading);
  putchar('\n');
}

static void print_key(racktables_KeyPartList key) {
  for (size_t k = 0; k < key.size; k++) put(stdout, racktables_format_key_part(&key.data[k]), '\t');
}

static void print_cell(const racktables_Cell *cell, Format *format, char after) {
  if (cell->kind == racktables_Cell_present) put(stdout, format(&cell->present), after);
  else printf("%c%c", cell->kind == racktables_Cell_missing ? '-' : '?', after);
}

static void print_table(const Description *description, const racktables_Table *table) {
  print_heading(description);
  for (size_t r = 0; r < table->rows.size; r++) {
    const racktables_Row *row = &table->rows.data[r];
    print_key(row->key);
    for (size_t c = 0; c < row->cells.size; c++) {
      print_cell(&row->cells.data[c], description->columns[c].format, c + 1 < row->cells.size ? '\t' : '\n');
    }
  }
}

static void print_comparison(const Description *description, const racktables_Comparison *comparison) {
  print_heading(description);
  for (size_t r = 0; r < comparison->rows.size; r++) {
    const racktables_ComparedRow *row = &comparison->rows.data[r];
    print_key(row->key);
    for (size_t c = 0; c < row->cells.size; c++) {
      const racktables_ComparedCell *cell = &row->cells.data[c];
      char after = c + 1 < row->cells.size ? '\t' : '\n';
      if (cell->kind == racktables_ComparedCell_later) print_cell(&cell->later, description->columns[c].format, after);
      else put(stdout, racktables_format_change(&cell->change, comparison->interval_ms).value, after);
    }
  }
}

// ---- Sending a request ----

static int64_t now_ms(void) {
  struct timespec now;
  clock_gettime(CLOCK_MONOTONIC, &now);
  return (int64_t)now.tv_sec * 1000 + now.tv_nsec / 1000000;
}

// All requests share one counter, so that a late reply can't pass for another's.
static int32_t next_id(void) {
  static uint32_t last_id;
  return (int32_t)(++last_id & INT32_MAX);
}

// Returns true if the packet is the reply that `reader` is waiting for.
typedef bool Accepts(void *reader, racktables_Bytes packet);

typedef enum { ANSWERED, TIMED_OUT, SOCKET_FAILED } Outcome;

typedef struct {
  Outcome outcome;
  int error;     // Unless it was answered, why not, as a value of errno.
  int timeouts;  // How many tries timed out, even if a late reply then came.
} Exchange;

// Sends a request until a reply is accepted, at most `tries` times.
static Exchange exchange(int device, racktables_U8List request, int tries, Accepts *accepts, void *reader) {
  static uint8_t packet[65536];
  for (int try = 0; try < tries; try++) {
    if (send(device, request.data, request.size, 0) < 0) return (Exchange){SOCKET_FAILED, errno, try};

    // Stray packets don't extend the wait.
    int64_t deadline = now_ms() + TIMEOUT_MS, left;
    while ((left = deadline - now_ms()) > 0) {
      int ready = poll(&(struct pollfd){.fd = device, .events = POLLIN}, 1, (int)left);
      if (ready == 0) break;
      ssize_t size = ready < 0 ? -1 : recv(device, packet, sizeof packet, 0);
      if (size < 0) return (Exchange){SOCKET_FAILED, errno, try};
      if (accepts(reader, (racktables_Bytes){packet, (size_t)size})) return (Exchange){ANSWERED, 0, try};
    }
  }

  return (Exchange){TIMED_OUT, ETIMEDOUT, tries};
}

// ---- Walking a table ----

static bool walk_accepts(void *walk, racktables_Bytes packet) {
  racktables_Receipt receipt = racktables_Walk_receive(walk, packet);
  if (receipt.kind == racktables_Receipt_undecodable) put(stderr, racktables_ReplyError_message(receipt.undecodable), '\n');
  return receipt.kind == racktables_Receipt_accepted;
}

// Returns false, and says why, if the walk can't be started.
static bool start_walk(const racktables_Settings *settings, const Description *description, racktables_Walk *walk) {
  racktables_U32List oids[MAX_COLUMNS];
  racktables_Layout layout = {.key = description->key, .columns = {oids, column_count(description), 0}};
  for (size_t c = 0; c < layout.columns.size; c++) oids[c] = description->columns[c].oid;

  racktables_WalkOrSetupError made = racktables_Walk_new(settings, &layout);
  if (made.kind == racktables_WalkOrSetupError_failed) {
    put(stderr, racktables_SetupError_message(&made.failed), '\n');
    return false;
  }

  *walk = made.ok;
  return true;
}

// Says why a walk stops at this step, unless it's complete. Only MAX_REPLIES stops one that still
// has a request to send.
static void report_stop(const racktables_Step *step) {
  if (step->kind == racktables_Step_send) fputs("the walk is too long\n", stderr);
  if (step->kind == racktables_Step_failed) put(stderr, racktables_WalkError_message(&step->failed), '\n');
  if (step->kind == racktables_Step_used_id) fputs("the walk has used every request id\n", stderr);
}

// Walks as far as the device and MAX_REPLIES allow. Returns how many tries timed out.
static int walk_to_end(int device, racktables_Walk *walk) {
  int replies = 0, timeouts = 0, tries = TRIES;
  for (;;) {
    racktables_Step step = racktables_Walk_next_request(walk, next_id());
    if (step.kind != racktables_Step_send || replies >= MAX_REPLIES) {
      report_stop(&step);
      racktables_drop_Step(&step);
      return timeouts;
    }

    Exchange sent = exchange(device, step.send, tries, walk_accepts, walk);
    racktables_drop_Step(&step);
    timeouts += sent.timeouts;

    if (sent.outcome == ANSWERED) {
      replies++;
      tries = TRIES;
    } else if (sent.outcome == TIMED_OUT && racktables_Walk_ask_for_less(walk)) {
      tries = TRIES_WHEN_SMALLER;
    } else {
      fprintf(stderr, "no reply: %s\n", strerror(sent.error));
      return timeouts;
    }
  }
}

// Returns true if the table is complete.
static bool show_table(int device, const racktables_Settings *settings, const Description *description) {
  racktables_Walk walk;
  if (!start_walk(settings, description, &walk)) return false;
  walk_to_end(device, &walk);

  racktables_Table table = racktables_Walk_table(&walk);
  print_table(description, &table);
  bool is_complete = table.is_complete;
  racktables_drop_Table(&table);
  racktables_drop_Walk(&walk);
  return is_complete;
}

// ---- Reading the uptime ----

// A request for a single value, and its reply once that's accepted.
typedef struct {
  racktables_Request request;
  racktables_Reply reply;
} Get;

static bool get_accepts(void *reader, racktables_Bytes packet) {
  Get *get = reader;
  racktables_ReplyOrReplyError decoded = racktables_decode_reply(packet);
  if (decoded.kind == racktables_ReplyOrReplyError_failed) {
    put(stderr, racktables_ReplyError_message(decoded.failed), '\n');
    return false;
  }

  racktables_U8List asked = get->request.community, given = decoded.ok.community;
  bool is_awaited = decoded.ok.id == get->request.id && decoded.ok.version == get->request.version &&
                    given.size == asked.size && (given.size == 0 || memcmp(given.data, asked.data, given.size) == 0);
  if (is_awaited) get->reply = decoded.ok;
  else racktables_drop_Reply(&decoded.ok);
  return is_awaited;
}

// Returns false unless the reply is just the time ticks of this identifier.
static bool find_ticks(const racktables_Reply *reply, racktables_U32List name, uint32_t *ticks) {
  if (reply->error_status != 0 || reply->bindings.size != 1) return false;
  const racktables_Binding *binding = &reply->bindings.data[0];
  if (binding->oid.size != name.size || memcmp(binding->oid.data, name.data, name.size * sizeof *name.data) != 0) return false;
  if (binding->answer.kind != racktables_Answer_found || binding->answer.found.kind != racktables_Value_time_ticks) return false;
  *ticks = binding->answer.found.time_ticks;
  return true;
}

// Returns NULL, or else why the uptime couldn't be read.
static const char *read_uptime(int device, const racktables_Settings *settings, uint32_t *uptime) {
  racktables_U32List name = OID(1, 3, 6, 1, 2, 1, 1, 3, 0);  // sysUpTime.0
  Get get = {.request = {
    .version = settings->version,
    .community = settings->community,
    .id = next_id(),
    .operation = {.kind = racktables_Operation_get},
    .oids = {&name, 1, 0},
  }};

  racktables_U8ListOrRequestError packet = racktables_encode_request(&get.request);
  if (packet.kind == racktables_U8ListOrRequestError_failed) return "the request isn't valid";
  Exchange sent = exchange(device, packet.ok, TRIES, get_accepts, &get);
  racktables_drop_U8List(&packet.ok);
  if (sent.outcome != ANSWERED) return strerror(sent.error);

  bool is_found = find_ticks(&get.reply, name, uptime);
  racktables_drop_Reply(&get.reply);
  return is_found ? NULL : "the device's reply has none";
}

// ---- Rates from two polls ----

typedef struct {
  racktables_Walk walk;
  racktables_Timing timing;
  int timeouts;  // Just the walk's, and not the uptime's.
} Poll;

// Walks a table, and then reads the uptime. Returns false, and leaves no walk, if it has no uptime.
static bool make_poll(int device, const racktables_Settings *settings, const Description *description, Poll *made) {
  made->timing.began_ms = now_ms();
  if (!start_walk(settings, description, &made->walk)) return false;
  made->timeouts = walk_to_end(device, &made->walk);

  const char *problem = read_uptime(device, settings, &made->timing.uptime);
  made->timing.ended_ms = now_ms() + 1;  // It's rounded up, so that the span is never too short.
  if (problem) {
    fprintf(stderr, "the uptime couldn't be read: %s\n", problem);
    racktables_drop_Walk(&made->walk);
  }

  return !problem;
}

// A timeout delays the walk's readings, but not the poll's beginning, which rates are timed from.
// Returns true if one walk's delay could be over a tenth of the wait.
static bool may_skew_rates(int timeouts, unsigned seconds) {
  return 10 * (int64_t)timeouts * TIMEOUT_MS > (int64_t)seconds * 1000;
}

// Returns true if the uptime gained more than the span, plus a tenth of it, plus 2 seconds. That's
// time which this clock missed, as it does while the computer sleeps.
static bool clocks_disagree(const racktables_Timing *earlier, const racktables_Timing *later) {
  int64_t gain_ms = 10 * ((int64_t)later->uptime - earlier->uptime), span_ms = later->ended_ms - earlier->began_ms;
  return gain_ms > span_ms + span_ms / 10 + 2000;
}

// Returns false, and says why, if the polls can't be compared.
static bool compare(const Description *description, const Poll *earlier, const Poll *later,
                    racktables_Comparison *comparison) {
  racktables_Role roles[MAX_COLUMNS];
  size_t count = column_count(description);
  for (size_t c = 0; c < count; c++) roles[c] = description->columns[c].role;

  racktables_ComparisonOrCompareError compared = racktables_compare_polls(
    &earlier->walk, &earlier->timing, &later->walk, &later->timing, (racktables_RoleSlice){roles, count});
  if (compared.kind == racktables_ComparisonOrCompareError_failed) {
    put(stderr, racktables_CompareError_message(&compared.failed), '\n');
    return false;
  }

  *comparison = compared.ok;
  return true;
}

// Prints the rates between two polls, unless the clocks disagree. Returns true if it did, both walks
// were complete, and there's no warning.
static bool show_rates(const Description *description, const Poll *earlier, const Poll *later, unsigned seconds) {
  if (clocks_disagree(&earlier->timing, &later->timing)) {
    fputs("the device's clock and mine disagree\n", stderr);
    return false;
  }

  racktables_Comparison comparison;
  if (!compare(description, earlier, later, &comparison)) return false;
  print_comparison(description, &comparison);
  bool is_complete = comparison.is_complete;
  racktables_drop_Comparison(&comparison);

  if (may_skew_rates(earlier->timeouts, seconds) || may_skew_rates(later->timeouts, seconds)) {
    fputs("timeouts may have skewed the rates: try a longer wait\n", stderr);
    return false;
  }

  return is_complete;
}

// Polls twice, with a wait between. Returns what `show_rates` does, or false if a poll can't be made.
static bool show_traffic(int device, const racktables_Settings *settings, const Description *description, unsigned seconds) {
  Poll earlier, later;
  if (!make_poll(device, settings, description, &earlier)) return false;
  for (unsigned left = seconds; left > 0;) left = sleep(left);

  bool is_sound = false;
  if (make_poll(device, settings, description, &later)) {
    is_sound = show_rates(description, &earlier, &later, seconds);
    racktables_drop_Walk(&later.walk);
  }

  racktables_drop_Walk(&earlier.walk);
  return is_sound;
}

// ---- Starting ----

typedef struct {
  const char *host, *port;
  racktables_Settings settings;
  const Description *description;
  bool is_traffic;
  unsigned seconds;  // The wait between the polls of `traffic`.
} Arguments;

static bool parse_version(const char *text, racktables_Version *version) {
  if (strcmp(text, "v1") == 0) *version = racktables_Version_v1;
  else if (strcmp(text, "v2c") == 0) *version = racktables_Version_v2c;
  else return false;
  return true;
}

// Returns false unless the text is all digits, and a wait that's allowed.
static bool parse_seconds(const char *text, unsigned *seconds) {
  unsigned long number = strtoul(text, NULL, 10);
  if (strspn(text, "0123456789") != strlen(text) || number < 1 || number > MAX_WAIT_SECONDS) return false;
  *seconds = (unsigned)number;
  return true;
}

// Returns NULL if none of the known tables has this name.
static const Description *find_table(const char *name) {
  for (size_t i = 0; i < sizeof known_tables / sizeof *known_tables; i++) {
    if (strcmp(name, known_tables[i].name) == 0) return &known_tables[i];
  }

  return NULL;
}

// Returns false if the arguments don't fit the usage. The host and the port are left to `connect_to`.
static bool parse_arguments(int argc, char **argv, Arguments *parsed) {
  racktables_Version version;
  if (argc < 6 || !parse_version(argv[3], &version)) return false;

  const Description *traffic = &traffic_by_version[version];
  bool is_traffic = strcmp(argv[5], traffic->name) == 0;
  *parsed = (Arguments){
    .host = argv[1],
    .port = argv[2],
    .settings = {.version = version, .community = {(uint8_t *)argv[4], strlen(argv[4]), 0}, .batch_size = BATCH_SIZE},
    .description = is_traffic ? traffic : find_table(argv[5]),
    .is_traffic = is_traffic,
  };

  if (is_traffic) return argc == 7 && parse_seconds(argv[6], &parsed->seconds);
  return argc == 6 && parsed->description != NULL;
}

// Returns a socket that only hears from this device, or else says why not and returns -1.
static int connect_to(const char *host, const char *port) {
  // getaddrinfo would keep just a number's low 16 bits. A name such as "snmp" is left to it.
  char *rest;
  long number = strtol(port, &rest, 10);
  if (*rest == '\0' && (number < 1 || number > 65535)) {
    fprintf(stderr, "%s: a port is a number from 1 to 65535\n", port);
    return -1;
  }

  struct addrinfo *found;
  int problem = getaddrinfo(host, port, &(struct addrinfo){.ai_socktype = SOCK_DGRAM}, &found);
  if (problem) {
    fprintf(stderr, "%s: %s\n", host, gai_strerror(problem));
    return -1;
  }

  int device = socket(found->ai_family, SOCK_DGRAM, 0);
  if (device < 0 || connect(device, found->ai_addr, found->ai_addrlen) < 0) {
    perror(host);
    if (device >= 0) close(device);
    device = -1;
  }

  freeaddrinfo(found);
  return device;
}

// A socket would take a closed stream's number, and get whatever is printed there. So this holds
// each such number with a file that can't be written. Returns false if it can't.
static bool hold_closed_streams(void) {
  for (int stream = STDIN_FILENO; stream <= STDERR_FILENO; stream++) {
    if (fcntl(stream, F_GETFD) < 0 && open("/dev/null", O_RDONLY) != stream) return false;
  }

  return true;
}

int main(int argc, char **argv) {
  signal(SIGPIPE, SIG_IGN);  // A pipe with no reader is then a failed write, like any other.
  if (!hold_closed_streams()) {
    perror("/dev/null");
    return 1;
  }

  Arguments arguments;
  if (!parse_arguments(argc, argv, &arguments)) {
    fputs("usage: rackpoll HOST PORT v1|v2c COMMUNITY ports|neighbors|power|checks\n"
          "       rackpoll HOST PORT v1|v2c COMMUNITY traffic SECONDS (1 to 3600)\n", stderr);
    return 2;
  }

  int device = connect_to(arguments.host, arguments.port);
  if (device < 0) return 1;

  bool is_sound = arguments.is_traffic
    ? show_traffic(device, &arguments.settings, arguments.description, arguments.seconds)
    : show_table(device, &arguments.settings, arguments.description);
  close(device);

  // The flush alone wouldn't report an earlier write that failed.
  if (fflush(stdout) != 0 || ferror(stdout)) {
    fputs("the table couldn't be written\n", stderr);
    return 1;
  }

  return is_sound ? 0 : 1;
}
