// Gives every line of a file a role.

import ./header { Placement }
import ./lines { Source }
import ./records { Record, cover, start_of }

pub type Role = preamble | header | data | blank | rejected

pub type Reason = too_few_cells | too_many_cells | broken_quotes | repeated_header

// Some lines as they were written, without the last one's line break. Lines count from 1.
pub data Passage { first_line: Int, last_line: Int, text: Text }

pub data Rejection { passage: Passage, reason: Reason }

pub data Account {
  // One for each line.
  roles: List<Role> = [],
  preamble: List<Passage> = [],
  header: List<Text> = [],
  data: List<Record> = [],
  rejected: List<Rejection> = [],
}

// The passages hold the lines that have this role, each once, and no others.
pub spec fn hold_exactly(passages: [Passage], roles: [Role], role: Role) -> Bool {
  (every passage in passages { 1 <= passage.first_line <= passage.last_line <= roles.size })
    and every at in 0..roles.size {
      passages.count(passage => passage.first_line <= at + 1 <= passage.last_line)
        == if roles[at] == role { 1 } else { 0 }
    }
}

// Once the header, a row or a rejection has come, no line is preamble.
pub spec fn has_preamble_first(roles: [Role]) -> Bool {
  every at, role in roles {
    if role is :preamble {
      every above in 0..at { roles[above] is :preamble | :blank }
    }
  }
}

// Line `first`, counted from 0, is the header or data, and all above it is preamble or blank.
pub spec fn begin_at(roles: [Role], first: Int, has_header: Bool) -> Bool {
  0 <= first < roles.size
    and roles[first] == (if has_header { Role.header } else { Role.data })
    and every at in 0..first { roles[at] is :preamble | :blank }
}

pub spec fn Passage.is_from(self, source: Source) -> Bool {
  source.has_written(@text, @first_line - 1, @last_line)
}

// A line is marked blank just when its record has cells, and they hold only spaces.
pub spec fn marks_blanks(roles: [Role], records: [Record]) -> Bool {
  every record in records {
    record.end <= roles.size and every at in record.first..record.end {
      (roles[at] is :blank)
        == (record.cells.size > 0 and every cell in record.cells { cell.is_blank() })
    }
  }
}

// A record marked as the header has its cells, and one of the table's width is only rejected for
// repeating them.
pub spec fn is_fairly_marked(record: Record, roles: [Role], header: [Text], columns: Int) -> Bool {
  every at in record.first..record.end {
    match roles.get(at) {
      some(:header) => record.cells == header
      some(:rejected) =>
        record.cells.is_empty() or record.cells.size != columns or record.cells == header
      else => true
    }
  }
}

// The cells of the first record that's marked as the header, if one is.
pub spec fn header_in(records: [Record], roles: [Role]) -> [Text] {
  at = records.find_where(record => roles.get(record.first) == Role.header) else return []
  records[at].cells
}

pub spec fn with_role(records: [Record], roles: [Role], role: Role) -> [Record] {
  records.filter(record => roles.get(record.first) == role)
}

spec fn Account.holds_data(self, columns: Int) -> Bool {
  (every record in @data {
    record.first < record.end <= @roles.size and record.cells.size == columns
  })
    and every at in 0..@roles.size {
      @data.count(record => record.first <= at < record.end)
        == if @roles[at] is :data { 1 } else { 0 }
    }
}

spec fn Account.holds_rejected(self) -> Bool {
  hold_exactly(@rejected.map(each => each.passage), @roles, :rejected)
}

pub fn account_for(
  source: Source,
  take records: List<Record>,
  placement: Placement,
  columns: Size,
) -> Account {
  proved require cover(records, source.lines.size)
  claim result.roles.size == source.lines.size
  claim result.holds_data(columns)
  claim hold_exactly(result.preamble, result.roles, :preamble)
  claim result.holds_rejected()
  claim has_preamble_first(result.roles)
  claim if placement.is_on_row(old records, columns) {
    begin_at(result.roles, (old records)[placement.start].first, placement.has_header)
  }

  claim marks_blanks(result.roles, old records)
  claim every record in old records {
    is_fairly_marked(record, result.roles, result.header, columns)
  }

  claim result.header == header_in(old records, result.roles)
  claim result.data == with_role(old records, result.roles, :data)
  claim every passage in result.preamble { passage.is_from(source) }
  claim every each in result.rejected { each.passage.is_from(source) }

  var account = Account {}
  for at, record in take records {
    invariant account.roles.size == start_of(old records, at)
    invariant account.holds_rejected()
    invariant account.data == with_role((old records)[..at], account.roles, :data)

    invariant if at <= placement.start {
      account.header.is_empty() and every role in account.roles { role is :blank | :preamble }
    }

    invariant if at > placement.start and placement.is_on_row(old records, columns) {
      begin_at(account.roles, (old records)[placement.start].first, placement.has_header)
    }

    spec roles_before = account.roles
    line_count = record.end - record.first
    if record.is_blank() {
      account.roles.grow_by(line_count, :blank)
    } else if at < placement.start {
      account.roles.grow_by(line_count, :preamble)
      account.preamble.push(passage_of(record, source))
    } else if at == placement.start and placement.has_header {
      account.roles.grow_by(line_count, :header)
      account.header = record.cells
    } else if reason_to_reject(record, columns, account.header) is some(reason) {
      account.roles.grow_by(line_count, :rejected)
      account.rejected.push(Rejection { passage: passage_of(record, source), reason })
    } else {
      account.roles.grow_by(line_count, :data)
      account.data.push(record)
    }

    proof later_roles_change_nothing((old records)[..at], roles_before, account.roles)
  }

  account
}

// A row is never padded or cut to fit, since nothing says which of its cells have moved.
fn reason_to_reject(record: Record, columns: Size, header: [Text]) -> Reason? {
  if record.is_broken() { return :broken_quotes }
  if record.cells == header { return :repeated_header }
  if record.cells.size < columns { return :too_few_cells }
  if record.cells.size > columns { return :too_many_cells }
  none
}

fn passage_of(record: Record, source: Source) -> Passage {
  claim result.first_line == record.first + 1 and result.last_line == record.end
  claim if record.first < record.end { result.is_from(source) }

  Passage {
    first_line: record.first + 1,
    last_line: record.end,
    text: source.text[source.lines[record.first].start..source.lines[record.end - 1].end],
  }
}

proof fn later_roles_change_nothing(records: [Record], before: [Role], after: [Role]) {
  require before.is_prefix_of(after), every record in records { record.first < before.size }
  claim with_role(records, after, :data) == with_role(records, before, :data)
}
