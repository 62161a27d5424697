// Calls each of the library's functions from C, and frees all that it gets.
#include <stdio.h>
#include <stdlib.h>
#include <string.h>
#include "racktables.h"

#define EXPECT(condition) \
  ((condition) ? (void)0 : (fprintf(stderr, "line %d failed: %s\n", __LINE__, #condition), exit(1)))

#define BYTES(literal) ((racktables_Bytes){(const uint8_t *)literal, sizeof literal - 1})

_Static_assert(racktables_Step_send == 0 && racktables_Step_complete == 1 && racktables_Step_failed == 2 &&
               racktables_Step_used_id == 3, "a step's kind keeps its value");

static const racktables_U8List community = {(uint8_t *)"public", 6, 0};

// Compares a text from the library, and frees it.
static bool says(racktables_Text text, const char *expected) {
  bool is_same = text.size == strlen(expected) && memcmp(text.data, expected, text.size) == 0;
  racktables_drop_Text(&text);
  return is_same;
}

static void test_identifiers(void) {
  racktables_U32ListOrNone parsed = racktables_parse_oid(BYTES(".1.3.10"));
  EXPECT(parsed.is_some);
  racktables_U32Slice ten = {parsed.value.data, parsed.value.size};
  EXPECT(says(racktables_format_oid(ten), "1.3.10"));
  EXPECT(racktables_is_before((racktables_U32Slice){(uint32_t[]){1, 3, 9}, 3}, ten));
  racktables_drop_U32ListOrNone(&parsed);

  EXPECT(!racktables_parse_oid(BYTES("1.3.\xff")).is_some);
}

static void test_single_request(void) {
  racktables_U32List uptime = {(uint32_t[]){1, 3, 6, 1, 2, 1, 1, 3, 0}, 9, 0};
  racktables_Request request = {
    .version = racktables_Version_v1,
    .community = community,
    .id = 1,
    .operation = {.kind = racktables_Operation_get},
    .oids = {&uptime, 1, 0},
  };

  racktables_Bytes expected = BYTES("\x30\x26\2\1\0\4\6public\xa0\x19\2\1\1\2\1\0\2\1\0"
                                    "\x30\x0e\x30\x0c\6\x08\x2b\6\1\2\1\1\3\0\5\0");
  racktables_U8ListOrRequestError packet = racktables_encode_request(&request);
  EXPECT(packet.kind == racktables_U8ListOrRequestError_ok && packet.ok.size == expected.size);
  EXPECT(memcmp(packet.ok.data, expected.data, expected.size) == 0);
  racktables_drop_U8List(&packet.ok);

  racktables_ReplyOrReplyError echo = racktables_decode_reply(expected);
  EXPECT(echo.kind == racktables_ReplyOrReplyError_failed);
  EXPECT(says(racktables_ReplyError_message(echo.failed), "the packet isn't a reply"));

  request.operation.kind = racktables_Operation_get_bulk;
  packet = racktables_encode_request(&request);
  EXPECT(packet.kind == racktables_U8ListOrRequestError_failed);
  EXPECT(says(racktables_RequestError_message(&packet.failed), "SNMP v1 has no bulk requests"));
}

// A reply with id 7, in which 1.3.1.10.0.0.1 is the largest 64-bit counter.
static const uint8_t reply[] = {
  0x30, 0x2d, 2, 1, 1, 4, 6, 'p', 'u', 'b', 'l', 'i', 'c', 0xa2, 0x20, 2, 1, 7, 2, 1, 0, 2, 1, 0,
  0x30, 0x15, 0x30, 0x13, 6, 6, 0x2b, 1, 10, 0, 0, 1,
  0x46, 9, 0, 0xff, 0xff, 0xff, 0xff, 0xff, 0xff, 0xff, 0xff,
};

enum { ID_AT = 17 };  // Where the reply's id is.

static void test_single_reply(void) {
  racktables_ReplyOrReplyError decoded = racktables_decode_reply((racktables_Bytes){reply, sizeof reply});
  EXPECT(decoded.kind == racktables_ReplyOrReplyError_ok);
  EXPECT(decoded.ok.id == 7 && decoded.ok.bindings.size == 1);
  racktables_Answer *answer = &decoded.ok.bindings.data[0].answer;
  EXPECT(answer->kind == racktables_Answer_found && answer->found.kind == racktables_Value_counter64);
  EXPECT(answer->found.counter64 == UINT64_MAX);
  racktables_drop_Reply(&decoded.ok);
}

static racktables_WalkOrSetupError start(int32_t batch_size) {
  racktables_Settings settings = {racktables_Version_v2c, community, batch_size};
  racktables_KeyField key = {.kind = racktables_KeyField_ipv4};
  racktables_U32List columns[] = {{(uint32_t[]){1, 3, 1}, 3, 0}, {(uint32_t[]){1, 3, 2}, 3, 0}};
  return racktables_Walk_new(&settings, &(racktables_Layout){.key = {&key, 1, 0}, .columns = {columns, 2, 0}});
}

static uint8_t exchange(racktables_Walk *walk, int32_t id, const uint8_t *packet) {
  racktables_Step step = racktables_Walk_next_request(walk, id);
  EXPECT(step.kind == racktables_Step_send);
  racktables_drop_Step(&step);
  return racktables_Walk_receive(walk, (racktables_Bytes){packet, sizeof reply}).kind;
}

static void test_walk(void) {
  racktables_WalkOrSetupError made = start(0);
  EXPECT(made.kind == racktables_WalkOrSetupError_failed);
  EXPECT(says(racktables_SetupError_message(&made.failed), "the batch size has to be at least 1"));

  made = start(10);
  EXPECT(made.kind == racktables_WalkOrSetupError_ok);
  EXPECT(exchange(&made.ok, 7, reply) == racktables_Receipt_accepted);

  racktables_Step step = racktables_Walk_next_request(&made.ok, 7);
  EXPECT(step.kind == racktables_Step_used_id);
  racktables_drop_Step(&step);

  uint8_t stuck[sizeof reply];
  memcpy(stuck, reply, sizeof reply);
  stuck[ID_AT] = 8;
  EXPECT(exchange(&made.ok, 8, stuck) == racktables_Receipt_accepted);

  step = racktables_Walk_next_request(&made.ok, 9);
  EXPECT(step.kind == racktables_Step_failed && step.failed.kind == racktables_WalkError_not_advancing);
  EXPECT(says(racktables_WalkError_message(&step.failed), "column 0 failed to advance at 1.3.1.10.0.0.1"));
  racktables_drop_Step(&step);

  // A table outlives its walk.
  racktables_Table table = racktables_Walk_table(&made.ok);
  racktables_drop_Walk(&made.ok);
  EXPECT(!table.is_complete && table.rows.size == 1);
  racktables_Row *row = &table.rows.data[0];
  EXPECT(says(racktables_format_key_part(&row->key.data[0]), "10.0.0.1"));
  EXPECT(row->cells.data[0].kind == racktables_Cell_present && row->cells.data[1].kind == racktables_Cell_unread);
  EXPECT(says(racktables_format_value(&row->cells.data[0].present), "18446744073709551615"));
  racktables_drop_Table(&table);
}

static void test_asking_for_less(void) {
  racktables_WalkOrSetupError made = start(2);
  EXPECT(exchange(&made.ok, 6, reply) == racktables_Receipt_unexpected);
  EXPECT(racktables_Walk_ask_for_less(&made.ok));  // The batch is now 1.
  EXPECT(racktables_Walk_ask_for_less(&made.ok));  // So is the number of columns.
  EXPECT(!racktables_Walk_ask_for_less(&made.ok));

  racktables_Step step = racktables_Walk_next_request(&made.ok, 6);
  EXPECT(step.kind == racktables_Step_used_id);
  racktables_drop_Step(&step);

  // The reply's one value is now a whole answer to a get-next.
  EXPECT(exchange(&made.ok, 7, reply) == racktables_Receipt_accepted);
  racktables_Table table = racktables_Walk_table(&made.ok);
  EXPECT(table.rows.size == 1);
  racktables_drop_Table(&table);
  racktables_drop_Walk(&made.ok);
}

// A walk that has read one reply, in which the counter is this much below the largest.
static racktables_Walk walk_short_by(uint8_t amount) {
  uint8_t packet[sizeof reply];
  memcpy(packet, reply, sizeof reply);
  packet[sizeof reply - 1] -= amount;

  racktables_WalkOrSetupError made = start(10);
  EXPECT(exchange(&made.ok, 7, packet) == racktables_Receipt_accepted);
  return made.ok;
}

static void test_comparison(void) {
  racktables_Walk earlier = walk_short_by(11), later = walk_short_by(0);
  racktables_Timing first = {0, 500, 100000}, second = {10000, 10500, 101000};
  racktables_Role roles[] = {{.kind = racktables_Role_counter, .counter = 2}, {.kind = racktables_Role_plain}};

  racktables_ComparisonOrCompareError result =
    racktables_compare_polls(&earlier, &first, &later, &second, (racktables_RoleSlice){NULL, 0});
  EXPECT(result.kind == racktables_ComparisonOrCompareError_failed);
  EXPECT(says(racktables_CompareError_message(&result.failed), "there has to be exactly one role for each column"));

  // A comparison outlives its walks.
  result = racktables_compare_polls(&earlier, &first, &later, &second, (racktables_RoleSlice){roles, 2});
  racktables_drop_Walk(&earlier);
  racktables_drop_Walk(&later);
  EXPECT(result.kind == racktables_ComparisonOrCompareError_ok);
  EXPECT(result.ok.interval_ms == 10000 && !result.ok.is_complete && result.ok.rows.size == 1);

  racktables_ComparedRow *row = &result.ok.rows.data[0];
  EXPECT(says(racktables_format_key_part(&row->key.data[0]), "10.0.0.1"));
  racktables_ComparedCell *counter = &row->cells.data[0], *plain = &row->cells.data[1];
  EXPECT(plain->kind == racktables_ComparedCell_later && plain->later.kind == racktables_Cell_unread);
  EXPECT(counter->kind == racktables_ComparedCell_change);
  EXPECT(counter->change.kind == racktables_Change_increase && counter->change.increase == 11);

  racktables_TextOrNone rate = racktables_format_change(&counter->change, result.ok.interval_ms);
  EXPECT(rate.is_some && says(rate.value, "1.100"));
  EXPECT(!racktables_format_change(&counter->change, 0).is_some);
  racktables_drop_Comparison(&result.ok);
}

// Any call that panicked would abort this program.
static void test_extreme_times_and_ceilings(void) {
  const int64_t times[] = {INT64_MIN, -1, 0, 42949672950, INT64_MAX};
  const uint64_t ceilings[] = {0, 1, UINT64_MAX};
  racktables_Walk earlier = walk_short_by(255), later = walk_short_by(0);

  for (int n = 0; n < 5 * 5 * 5 * 5 * 3; n++) {
    racktables_Timing first = {times[n % 5], times[n / 5 % 5], 0};
    racktables_Timing second = {times[n / 25 % 5], times[n / 125 % 5], UINT32_MAX};
    racktables_Role roles[] = {{.kind = racktables_Role_counter, .counter = ceilings[n / 625]}, {.kind = racktables_Role_plain}};
    bool is_valid = roles[0].counter > 0 && first.began_ms <= first.ended_ms && first.ended_ms < second.began_ms &&
                    second.began_ms <= second.ended_ms;

    racktables_ComparisonOrCompareError result =
      racktables_compare_polls(&earlier, &first, &later, &second, (racktables_RoleSlice){roles, 2});
    EXPECT((result.kind == racktables_ComparisonOrCompareError_ok) == is_valid);
    if (!is_valid) continue;

    EXPECT(result.ok.interval_ms == (uint64_t)second.began_ms - (uint64_t)first.began_ms);
    racktables_TextOrNone text = racktables_format_change(&result.ok.rows.data[0].cells.data[0].change, result.ok.interval_ms);
    EXPECT(text.is_some);
    racktables_drop_TextOrNone(&text);
    racktables_drop_Comparison(&result.ok);
  }

  racktables_drop_Walk(&earlier);
  racktables_drop_Walk(&later);
}

// Any call that panicked would abort this program.
static void test_every_one_byte_change(void) {
  for (size_t at = 0; at < sizeof reply; at++) {
    for (int byte = 0; byte < 256; byte++) {
      uint8_t packet[sizeof reply];
      memcpy(packet, reply, sizeof reply);
      packet[at] = (uint8_t)byte;

      racktables_WalkOrSetupError made = start(10);
      bool is_accepted = exchange(&made.ok, 7, packet) == racktables_Receipt_accepted;
      racktables_Table table = racktables_Walk_table(&made.ok);
      EXPECT(is_accepted || table.rows.size == 0);
      racktables_drop_Table(&table);
      racktables_drop_Walk(&made.ok);
    }
  }
}

int main(void) {
  test_identifiers();
  test_single_request();
  test_single_reply();
  test_walk();
  test_asking_for_less();
  test_comparison();
  test_extreme_times_and_ceilings();
  test_every_one_byte_change();
}
