// A small planning program for a made-up dam with wet winters and dry summers.
//
//   plan [--once] RECORD.csv                  prints a table of yields
//   plan [--once] RECORD.csv CAPACITY DRAW    prints the storage trace for that draw, as CSV
//
// The record has a heading, and then a line of year,month,inflow for each month.
#include <errno.h>
#include <inttypes.h>
#include <stdio.h>
#include <stdlib.h>
#include <string.h>

#include "reservoir.h"

#define COUNT(array) (sizeof(array) / sizeof *(array))
#define HEADING "year,month,inflow"

// A spreadsheet begins a file with this when it saves it as "CSV UTF-8".
#define BYTE_ORDER_MARK "\xEF\xBB\xBF"

static const reservoir_AreaRow areas[] = {
  {.volume = 0, .area = 0},
  {.volume = 50000000, .area = 11000000},
  {.volume = 200000000, .area = 29000000},
  {.volume = 480000000, .area = 51000000},
  {.volume = 800000000, .area = 70000000},
};
static const reservoir_Storage storages[] = {
  {.capacity = 120000000, .initial = 120000000},
  {.capacity = 240000000, .initial = 240000000},
  {.capacity = 480000000, .initial = 480000000},
};
static const reservoir_Reliability targets[] = {
  {.met = 100, .out_of = 100},
  {.met = 98, .out_of = 100},
  {.met = 90, .out_of = 100},
};

static _Noreturn void stop(const char *what, const char *why) {
  fprintf(stderr, "plan: %s: %s\n", what, why);
  exit(1);
}

static _Noreturn void refuse(const reservoir_Refusal *refusal) {
  reservoir_Text message = reservoir_Refusal_message(refusal);
  fprintf(stderr, "plan: refused: %.*s\n", (int)message.size, message.data);
  reservoir_drop_Text(&message);
  exit(1);
}

// Reads a whole number that's followed by `end`. Returns what comes next, or NULL if there's none.
static const char *read_number(const char *text, char end, int64_t *number) {
  char *rest;
  errno = 0;
  *number = strtoll(text, &rest, 10);
  return errno == 0 && rest != text && *rest == end ? rest + 1 : NULL;
}

static bool read_inflow(const char *line, reservoir_Inflow *inflow) {
  return (line = read_number(line, ',', &inflow->year)) &&
         (line = read_number(line, ',', &inflow->month)) &&
         read_number(line, '\0', &inflow->volume);
}

static reservoir_InflowSlice read_record(const char *path) {
  FILE *file = fopen(path, "r");
  if (!file) stop(path, strerror(errno));

  reservoir_Inflow *months = NULL;
  size_t size = 0, room = 0, line_room = 0;
  char *line = NULL;
  ssize_t length;
  for (size_t number = 1; (length = getline(&line, &line_room, file)) >= 0; number++) {
    while (length > 0 && (line[length - 1] == '\n' || line[length - 1] == '\r')) length--;
    line[length] = '\0';

    // A zero byte would hide the rest of its line.
    bool is_text = strlen(line) == (size_t)length;
    if (number == 1) {
      bool is_heading = strcmp(line, HEADING) == 0 || strcmp(line, BYTE_ORDER_MARK HEADING) == 0;
      if (!is_text || !is_heading) stop(path, "expected the heading " HEADING);
      continue;
    }
    if (length == 0) continue;

    if (size == room) {
      room = 2 * room + 1200;
      if (!(months = realloc(months, room * sizeof *months))) stop(path, "out of memory");
    }
    if (!is_text || !read_inflow(line, &months[size++])) {
      fprintf(stderr, "plan: %s: line %zu isn't three whole numbers\n", path, number);
      exit(1);
    }
  }
  if (!feof(file)) stop(path, strerror(errno));

  free(line);
  fclose(file);
  return (reservoir_InflowSlice){months, size};
}

static void print_month(const char *before, reservoir_Inflow month) {
  printf("%s%" PRId64 "-%02" PRId64, before, month.year, month.month);
}

static void print_yields(const reservoir_Study *study, reservoir_InflowSlice record) {
  reservoir_Yield table[COUNT(storages) * COUNT(targets)];
  reservoir_NothingOrRefusal filled = reservoir_fill_yield_table(
    study, (reservoir_StorageSlice){storages, COUNT(storages)},
    (reservoir_ReliabilitySlice){targets, COUNT(targets)},
    (reservoir_MutableYieldSlice){table, COUNT(table)});
  if (filled.kind == reservoir_NothingOrRefusal_failed) refuse(&filled.failed);

  puts(" capacity   target  yield/year  short  critical drought");
  for (size_t at = 0; at < COUNT(table); at++) {
    reservoir_Reliability target = targets[at % COUNT(targets)];
    printf("%9" PRId64 "  %3" PRId64 "/%" PRId64 "  %10" PRId64 "  %5" PRId64,
           storages[at / COUNT(targets)].capacity, target.met, target.out_of, table[at].draw,
           table[at].short_months);

    reservoir_Drought drought = table[at].drought;
    print_month("  from ", record.data[drought.first_month]);
    print_month(", dry ", record.data[drought.dry_month]);
    print_month(drought.has_refilled ? ", full " : ", not full by ",
                record.data[drought.last_month]);
    putchar('\n');
  }
}

static void print_trace(const reservoir_Study *study, reservoir_InflowSlice record,
                        int64_t capacity, int64_t draw) {
  reservoir_Balance *trace = calloc(record.size, sizeof *trace);
  if (!trace) stop("trace", "out of memory");

  reservoir_Storage storage = {.capacity = capacity, .initial = capacity};
  reservoir_NothingOrRefusal filled = reservoir_fill_trace(
    study, &storage, draw, (reservoir_MutableBalanceSlice){trace, record.size});
  if (filled.kind == reservoir_NothingOrRefusal_failed) refuse(&filled.failed);

  puts("month,start,inflow,demand,supply,evaporation,spill,end");
  for (size_t at = 0; at < record.size; at++) {
    reservoir_Balance month = trace[at];
    int64_t columns[] = {month.start,       month.inflow, month.demand, month.supply,
                         month.evaporation, month.spill,  month.end};
    print_month("", record.data[at]);
    for (size_t i = 0; i < COUNT(columns); i++) printf(",%" PRId64, columns[i]);
    putchar('\n');
  }
  free(trace);
}

int main(int argc, char **argv) {
  bool is_run_once = argc > 1 && strcmp(argv[1], "--once") == 0;
  if (is_run_once) {
    argc--;
    argv++;
  }

  int64_t capacity = 0, draw = 0;
  bool wants_trace =
    argc == 4 && read_number(argv[2], '\0', &capacity) && read_number(argv[3], '\0', &draw);
  if (argc != 2 && !wants_trace) stop("usage", "plan [--once] RECORD.csv [CAPACITY DRAW]");

  reservoir_Inputs inputs = {
    .record = read_record(argv[1]),
    .shares = {{12, 11, 10, 8, 7, 6, 6, 6, 7, 8, 9, 10}},
    .evaporation = {{230, 190, 160, 100, 60, 45, 45, 60, 85, 135, 185, 220}},
    .areas = {areas, COUNT(areas)},
    .is_run_once = is_run_once,
  };
  reservoir_StudyOrRefusal study = reservoir_Study_new(&inputs);
  if (study.kind == reservoir_StudyOrRefusal_failed) refuse(&study.failed);

  if (wants_trace) {
    print_trace(&study.ok, inputs.record, capacity, draw);
  } else {
    print_yields(&study.ok, inputs.record);
  }

  reservoir_drop_Study(&study.ok);
  free((void *)inputs.record.data);
  if (fflush(stdout) != 0 || ferror(stdout)) stop("output", "couldn't be written");
  return 0;
}
