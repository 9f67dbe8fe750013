// A small planning program for a made-up dam with wet winters and dry summers.
//
//   plan [OPTIONS] RECORD.csv                  prints a table of yields
//   plan [OPTIONS] RECORD.csv CAPACITY DRAW    prints the storage trace for that draw, as CSV
//
//   --once            runs the record just once
//   --water-year M    begins each water year in month M, where January is 1
//   --years           makes the targets count water years, and prints a trace by water year
//   --limit N         lets no water year lack more than N cubic metres, and is only for a table
//   --round N         adds each yield rounded down to a multiple of N, and is only for a table
//
// The record has a heading, and then a line of year,month,inflow for each month.
#include <errno.h>
#include <inttypes.h>
#include <stddef.h>
#include <stdio.h>
#include <stdlib.h>
#include <string.h>

#include "reservoir.h"

#define COUNT(array) (sizeof(array) / sizeof *(array))
#define HEADING "year,month,inflow"
#define USAGE \
  "plan [--once] [--water-year M] [--years] [--limit N] [--round N] RECORD.csv [CAPACITY DRAW]"

// A spreadsheet begins a file with this when it saves it as "CSV UTF-8".
#define BYTE_ORDER_MARK "\xEF\xBB\xBF"

static const reservoir_AreaRow areas[] = {
  {.volume = 0, .area = 0},
  {.volume = 50000000, .area = 11000000},
  {.volume = 200000000, .area = 29000000},
  {.volume = 480000000, .area = 51000000},
  {.volume = 800000000, .area = 70000000},
};
static const reservoir_Storage storages[] = {
  {.capacity = 120000000, .initial = 120000000},
  {.capacity = 240000000, .initial = 240000000},
  {.capacity = 480000000, .initial = 480000000},
};
static const reservoir_Reliability reliabilities[] = {
  {.met = 100, .out_of = 100},
  {.met = 98, .out_of = 100},
  {.met = 90, .out_of = 100},
};

typedef struct {
  bool is_run_once, counts_years;
  reservoir_IntOrNone water_year_start, limit, step;
} Options;

static _Noreturn void stop(const char *what, const char *why) {
  fprintf(stderr, "plan: %s: %s\n", what, why);
  exit(1);
}

static _Noreturn void refuse(const reservoir_Refusal *refusal) {
  reservoir_Text message = reservoir_Refusal_message(refusal);
  fprintf(stderr, "plan: refused: %.*s\n", (int)message.size, message.data);
  reservoir_drop_Text(&message);
  exit(1);
}

// Reads a whole number that's followed by `end`. Returns what comes next, or NULL if there's none.
static const char *read_number(const char *text, char end, int64_t *number) {
  char *rest;
  errno = 0;
  *number = strtoll(text, &rest, 10);
  return errno == 0 && rest != text && *rest == end ? rest + 1 : NULL;
}

// Reads an option's number, and leaves its range for the library to check.
static reservoir_IntOrNone read_value(const char *text) {
  reservoir_IntOrNone number = {.is_some = true};
  if (!text || !read_number(text, '\0', &number.value)) stop("usage", USAGE);
  return number;
}

// Reads each option at most once, and returns the arguments that follow them.
static char **read_options(char **args, Options *options) {
  for (; *args; args++) {
    if (!options->is_run_once && strcmp(*args, "--once") == 0) {
      options->is_run_once = true;
    } else if (!options->counts_years && strcmp(*args, "--years") == 0) {
      options->counts_years = true;
    } else if (!options->water_year_start.is_some && strcmp(*args, "--water-year") == 0) {
      options->water_year_start = read_value(*++args);
    } else if (!options->limit.is_some && strcmp(*args, "--limit") == 0) {
      options->limit = read_value(*++args);
    } else if (!options->step.is_some && strcmp(*args, "--round") == 0) {
      options->step = read_value(*++args);
    } else {
      break;
    }
  }
  return args;
}

static bool read_inflow(const char *line, reservoir_Inflow *inflow) {
  return (line = read_number(line, ',', &inflow->year)) &&
         (line = read_number(line, ',', &inflow->month)) &&
         read_number(line, '\0', &inflow->volume);
}

static reservoir_InflowSlice read_record(const char *path) {
  FILE *file = fopen(path, "r");
  if (!file) stop(path, strerror(errno));

  reservoir_Inflow *months = NULL;
  size_t size = 0, room = 0, line_room = 0;
  char *line = NULL;
  ssize_t length;
  for (size_t number = 1; (length = getline(&line, &line_room, file)) >= 0; number++) {
    while (length > 0 && (line[length - 1] == '\n' || line[length - 1] == '\r')) length--;
    line[length] = '\0';

    // A zero byte would hide the rest of its line.
    bool is_text = strlen(line) == (size_t)length;
    if (number == 1) {
      bool is_heading = strcmp(line, HEADING) == 0 || strcmp(line, BYTE_ORDER_MARK HEADING) == 0;
      if (!is_text || !is_heading) stop(path, "expected the heading " HEADING);
      continue;
    }
    if (length == 0) continue;

    if (size == room) {
      room = 2 * room + 1200;
      if (!(months = realloc(months, room * sizeof *months))) stop(path, "out of memory");
    }
    if (!is_text || !read_inflow(line, &months[size++])) {
      fprintf(stderr, "plan: %s: line %zu isn't three whole numbers\n", path, number);
      exit(1);
    }
  }
  if (!feof(file)) stop(path, strerror(errno));

  free(line);
  fclose(file);
  return (reservoir_InflowSlice){months, size};
}

static void print_month(const char *before, reservoir_Inflow month) {
  printf("%s%" PRId64 "-%02" PRId64, before, month.year, month.month);
}

// `yields` has an entry for each target at the first storage, then at the second, and so on.
typedef struct {
  reservoir_Reliability targets[COUNT(reliabilities)];
  reservoir_Yield yields[COUNT(storages) * COUNT(reliabilities)];
} Table;

static reservoir_Reliability make_target(reservoir_Reliability reliability, Options options) {
  reliability.counts_years = options.counts_years;
  reliability.limit = options.limit;
  reliability.step = options.step;
  return reliability;
}

static Table find_yields(const reservoir_Study *study, Options options) {
  Table table;
  for (size_t at = 0; at < COUNT(table.targets); at++) {
    table.targets[at] = make_target(reliabilities[at], options);
  }

  reservoir_NothingOrRefusal filled = reservoir_fill_yield_table(
    study, (reservoir_StorageSlice){storages, COUNT(storages)},
    (reservoir_ReliabilitySlice){table.targets, COUNT(table.targets)},
    (reservoir_MutableYieldSlice){table.yields, COUNT(table.yields)});
  if (filled.kind == reservoir_NothingOrRefusal_failed) refuse(&filled.failed);
  return table;
}

typedef enum {
  CAPACITY, TARGET, YIELD, ROUNDED, SHORT_MONTHS, SHORT_YEARS, WORST_YEAR, SHORTFALL, STOPPED_BY,
} Column;

// Each column is set to the right, and followed by two spaces. The drought comes after them all.
static const struct {
  const char *heading;
  int width;
} columns[] = {
  [CAPACITY] = {"capacity", 9},
  [TARGET] = {"target", 7},
  [YIELD] = {"yield/year", 10},
  [ROUNDED] = {"rounded", 10},
  [SHORT_MONTHS] = {"short", 5},
  [SHORT_YEARS] = {"short years", 11},
  [WORST_YEAR] = {"worst year", 10},
  [SHORTFALL] = {"shortfall", 10},
  [STOPPED_BY] = {"stopped by", 10},
};

static bool shows_years(Options options) {
  return options.counts_years || options.water_year_start.is_some || options.limit.is_some;
}

static void print_text(Column column, const char *text) {
  printf("%*s  ", columns[column].width, text);
}

static void print_number(Column column, int64_t number) {
  printf("%*" PRId64 "  ", columns[column].width, number);
}

static void print_heading(Options options) {
  for (Column column = 0; column < COUNT(columns); column++) {
    if (column == ROUNDED && !options.step.is_some) continue;
    if (column >= SHORT_YEARS && !shows_years(options)) continue;
    print_text(column, columns[column].heading);
  }
  puts("critical drought");
}

static void print_target(reservoir_Reliability target) {
  char text[sizeof "-9223372036854775808/-9223372036854775808"];
  snprintf(text, sizeof text, "%" PRId64 "/%" PRId64, target.met, target.out_of);
  print_text(TARGET, text);
}

static bool has_joined_year(reservoir_Yield yield) {
  return yield.worst_year.is_some && yield.worst_year.value.joins_ends;
}

static void print_year_columns(reservoir_Yield yield, reservoir_InflowSlice record) {
  print_number(SHORT_YEARS, yield.short_years);
  if (yield.worst_year.is_some) {
    // The month is indented for a year of four digits, and a mark takes the first space after it.
    printf("%*s", columns[WORST_YEAR].width - (int)strlen("YYYY-MM"), "");
    print_month("", record.data[yield.worst_year.value.first_month]);
    fputs(has_joined_year(yield) ? "* " : "  ", stdout);
    print_number(SHORTFALL, yield.worst_year.value.shortfall);
  } else {
    print_text(WORST_YEAR, "none");
    print_text(SHORTFALL, "-");
  }

  bool by_count = yield.is_stopped_by_count, by_limit = yield.is_stopped_by_limit;
  print_text(STOPPED_BY, by_count && by_limit ? "both" : by_count ? "count" : "limit");
}

static void print_drought(reservoir_Drought drought, reservoir_InflowSlice record) {
  print_month("from ", record.data[drought.first_month]);
  print_month(", dry ", record.data[drought.dry_month]);
  print_month(drought.has_refilled ? ", full " : ", not full by ", record.data[drought.last_month]);
  puts(drought.crosses_end ? ", across the record's end" : "");
}

// Says what a table's yields rest on, so that a printed one can be told from another.
static void print_basis(reservoir_InflowSlice record, Options options) {
  print_month("Record ", record.data[0]);
  print_month(" to ", record.data[record.size - 1]);
  printf(", %s. Targets count %s.", options.is_run_once ? "run once" : "repeated",
         options.counts_years ? "years" : "months");
  if (options.limit.is_some) {
    printf(" No water year may lack more than %" PRId64 ".", options.limit.value);
  }
  putchar('\n');
}

static void print_table(const Table *table, reservoir_InflowSlice record, Options options) {
  print_heading(options);

  bool needs_note = false;
  for (size_t at = 0; at < COUNT(table->yields); at++) {
    reservoir_Yield yield = table->yields[at];
    print_number(CAPACITY, storages[at / COUNT(table->targets)].capacity);
    print_target(table->targets[at % COUNT(table->targets)]);
    print_number(YIELD, yield.draw);
    if (options.step.is_some) print_number(ROUNDED, yield.rounded_draw);
    print_number(SHORT_MONTHS, yield.short_months);
    if (shows_years(options)) {
      print_year_columns(yield, record);
      needs_note |= has_joined_year(yield);
    }
    print_drought(yield.drought, record);
  }

  if (needs_note) puts("* This year goes on in the record's first months.");
  print_basis(record, options);
}

static void print_trace(const reservoir_Study *study, reservoir_InflowSlice record,
                        int64_t capacity, int64_t draw) {
  reservoir_Balance *trace = calloc(record.size, sizeof *trace);
  if (!trace) stop("trace", "out of memory");

  reservoir_Storage storage = {.capacity = capacity, .initial = capacity};
  reservoir_NothingOrRefusal filled = reservoir_fill_trace(
    study, &storage, draw, (reservoir_MutableBalanceSlice){trace, record.size});
  if (filled.kind == reservoir_NothingOrRefusal_failed) refuse(&filled.failed);

  puts("month,start,inflow,demand,supply,evaporation,spill,end");
  for (size_t at = 0; at < record.size; at++) {
    reservoir_Balance month = trace[at];
    int64_t volumes[] = {month.start,       month.inflow, month.demand, month.supply,
                         month.evaporation, month.spill,  month.end};
    print_month("", record.data[at]);
    for (size_t i = 0; i < COUNT(volumes); i++) printf(",%" PRId64, volumes[i]);
    putchar('\n');
  }
  free(trace);
}

static void print_years(const reservoir_Study *study, reservoir_InflowSlice record,
                        int64_t capacity, int64_t draw) {
  size_t count = (size_t)reservoir_count_water_years(study);
  reservoir_WaterYear *years = calloc(count, sizeof *years);
  if (!years) stop("trace", "out of memory");

  reservoir_Storage storage = {.capacity = capacity, .initial = capacity};
  reservoir_NothingOrRefusal filled = reservoir_fill_water_years(
    study, &storage, draw, (reservoir_MutableWaterYearSlice){years, count});
  if (filled.kind == reservoir_NothingOrRefusal_failed) refuse(&filled.failed);

  puts("first_month,months,demand,supply,short_months,last_month");
  for (size_t at = 0; at < count; at++) {
    reservoir_WaterYear year = years[at];
    print_month("", record.data[year.first_month]);
    printf(",%" PRId64 ",%" PRId64 ",%" PRId64 ",%" PRId64, year.months, year.demand,
           year.supply, year.short_months);
    print_month(",", record.data[(size_t)(year.first_month + year.months - 1) % record.size]);
    putchar('\n');
  }
  free(years);
}

int main(int argc, char **argv) {
  if (argc < 2) stop("usage", USAGE);

  Options options = {0};
  char **args = read_options(argv + 1, &options);
  ptrdiff_t count = argv + argc - args;

  int64_t capacity = 0, draw = 0;
  bool wants_trace =
    count == 3 && read_number(args[1], '\0', &capacity) && read_number(args[2], '\0', &draw);
  if (count != 1 && !wants_trace) stop("usage", USAGE);
  if (wants_trace && options.limit.is_some) stop("--limit", "a trace has no target to limit");
  if (wants_trace && options.step.is_some) stop("--round", "a trace has no yield to round");

  reservoir_Inputs inputs = {
    .record = read_record(args[0]),
    .shares = {{12, 11, 10, 8, 7, 6, 6, 6, 7, 8, 9, 10}},
    .evaporation = {{230, 190, 160, 100, 60, 45, 45, 60, 85, 135, 185, 220}},
    .areas = {areas, COUNT(areas)},
    .is_run_once = options.is_run_once,
    .water_year_start = options.water_year_start,
  };
  reservoir_StudyOrRefusal study = reservoir_Study_new(&inputs);
  if (study.kind == reservoir_StudyOrRefusal_failed) refuse(&study.failed);

  if (!wants_trace) {
    Table table = find_yields(&study.ok, options);
    print_table(&table, inputs.record, options);
  } else if (options.counts_years) {
    print_years(&study.ok, inputs.record, capacity, draw);
  } else {
    print_trace(&study.ok, inputs.record, capacity, draw);
  }

  reservoir_drop_Study(&study.ok);
  free((void *)inputs.record.data);
  if (fflush(stdout) != 0 || ferror(stdout)) stop("output", "couldn't be written");
  return 0;
}
