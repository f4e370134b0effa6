// Says why a file wasn't loaded, row by row.
import unicode
import ../files { Refused }
import ../rules/flaws { Flaw }
import ../rules/names { Misfit, max_name_length }
import ../rules/row as rows { Column, Slip }
import ../rules/splitting { commas_in_a_row }
import ../words

pub view RefusedFile(refused: Refused) {
  // The focus brings it into sight, where a phone would have it below the screen.
  <div class="alert danger whole-row" role="alert" tabindex="-1" autofocus>
    <div class="why">
      <strong>"{refused.file_name} wasn't loaded, and nothing has changed."</strong>
      match refused.reason {
        none => <p>"It couldn't be opened. Try choosing it again."</p>
        some(:no_jobs) => <p>"It has no jobs in it."</p>
        some(:bad_rows(first, has_more)) => {
          <ul id="bad-rows">
            for row in first key row.number {
              <li><b>"Row {row.number}:"</b> " {explain(row.flaw)}"</li>
            }
          </ul>
          if has_more { <p>"There are more bad rows after these."</p> }
        }
      }
      <button class="small" on.click={files.dismiss_refusal()}>"Close"</button>
    </div>
  </div>
}

fn explain(flaw: Flaw) -> Text {
  match flaw {
    :not_csv(problem) => "It can't be read as CSV, since {problem.message()}."
    :swallowed_rows => "A cell that starts here holds a line break and {commas_in_a_row} or more commas. A quote there, such as a ditto mark, may have swallowed the rows below."
    :missing_columns(missing) =>
      "The first row has to name every column, and lacks {missing.map(it => it.name).join(", ")}."
    :repeated_column(column) => "The first row names {column.name} more than once."
    :wrong_length(cells, headings) =>
      "It has {cells.with_noun("cell", "cells")}, and the first row has {headings}."
    :slip(slip) => explain_slip(slip)
    :misfit(misfit) => explain_misfit(misfit)
    :clash(clash) => words.clash(clash, true)
  }
}

fn explain_slip(slip: Slip) -> Text {
  match slip {
    :bad_cell(column, cell) => {
      found = if cell.is_empty() { "blank" } else { "“{unicode.truncate(cell, 60)}”" }
      "{column.name} has to be {wanted_in(column)}, but it's {found}."
    }
    :part_of_a_supply_run(blank) =>
      "It has a supply run with no {blank.name}. Fill in all four supplier cells, or none."
    :part_of_a_return(blank) =>
      "It has a return with no {blank.name}. Fill in both return cells, or neither."
    :return_too_soon => "return_date has to be later than the job's date."
    :no_day_for_supplies => "The calendar has no earlier day on which to fetch supplies."
  }
}

fn wanted_in(column: Column) -> Text {
  match column {
    :date | :return_date => "a real date, like 2026-06-08 or 6/8/2026 (month first)"
    :customer | :kind | :supplier => "a name of up to {max_name_length} characters"
    :east | :north | :supplier_east | :supplier_north => "whole miles from {words.offset_range}"
    :minutes | :supplier_minutes | :return_minutes => "a whole number from {words.minutes_range}"
    :billed => "blank, or from $0 to {words.largest_bill}"
  }
}

fn explain_misfit(misfit: Misfit) -> Text {
  match misfit {
    :too_many(role) => "It has one {role.name} too many, since there may be only {role.most}."
    :second_address(role, first) => "It gives the {role.name} {first.name} a second address. An earlier row has east {first.place.east}, north {first.place.north}."
  }
}
