// The study's figures, beside those of the study before it.
import fields
import extra/data_table
import ../study/study { Figures }
import ./state
import ./study_words { dash }

data Row { figure: Text, latest: Text, earlier: Text }

Row is fields.Fields

const labels: List<Text> = [
  "Length",
  "Sales a minute",
  "Average parts in bins",
  "Riders' average wait",
]

pub view StudyFigures() {
  live has_earlier = state.study.earlier is not none
  live columns = [
    data_table.column("figure", "Figure", sortable: false),
    data_table.column("latest", "This study", sortable: false, numeric: true),
    data_table.column(
      "earlier",
      "Earlier",
      sortable: false,
      hidden: not @has_earlier,
      numeric: true,
    ),
  ]
  live rows = rows_of(state.study.figures(), state.study.earlier)
  live table = data_table.table(@rows, row => row.figure, @columns)

  <data_table.Table table={@table} label="The study's figures" cards={false} class="study-figures"/>
}

fn rows_of(latest: Figures, earlier: Figures?) -> List<Row> {
  (left, right) = (in_words(latest), earlier.map(in_words))
  List.filled_by(labels.size, i => Row {
    figure: labels[i],
    latest: left[i],
    earlier: right?.get(i) else "",
  })
}

// These are in the order of the labels.
fn in_words(figures: Figures) -> List<Text> {
  [
    figures.length.map(minutes_and_seconds),
    figures.sales_a_minute.map(sales => sales.to_fixed(1)),
    figures.stock.map(parts => parts.to_fixed(0)),
    figures.wait.map(seconds => "{seconds.to_fixed(1)} s"),
  ].map(words => words else dash)
}

// It's rounded down, so that a study never says 0:30 while it's still measuring.
fn minutes_and_seconds(seconds: F64) -> Text {
  whole = seconds.floor().to_int() else panic("it's two minutes at most")
  "{whole / 60}:{(whole % 60).zero_pad(2)}"
}

expect [0.5, 29.99, 65.0, 120.0].map(minutes_and_seconds) == ["0:00", "0:29", "1:05", "2:00"]
