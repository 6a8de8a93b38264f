// Short ways to give one kind of answer.

import /answers { Answers, Delimiter }
import /cells/column_answers { ColumnAnswers }
import /cells/columns { Kind }
import /layout/starts { Start }

pub fn header_at(line: Int) -> Answers { Answers { start: Start { line, is_header: true } } }

pub fn data_at(line: Int) -> Answers { Answers { start: Start { line, is_header: false } } }

pub fn split_at(byte: u8?) -> Answers { Answers { delimiter: Delimiter { byte } } }

pub fn about(columns: [(Int, ColumnAnswers)]) -> Answers {
  Answers { columns: Map.of_pairs(columns) }
}

pub fn as_kind(kind: Kind) -> ColumnAnswers { ColumnAnswers { kind } }
