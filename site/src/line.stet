// The timeline of a shortlist, where its hiring manager drags the finalists into order.
import icons { Icon }
import time { Date }
import extra/sortable { Sortable }
import ../../share/lineup { Lineup }
import ../../share/workdays { Workdays }
import ../../src/finalists
import ../../src/other_jobs { Hint }
import ../../src/shortlists { Shortlist }
import ./finalist_forms { AddFinalistDialog }
import ./finalist_menu { Editing, FinalistDialogs, FinalistMenu }
import ./timeline { Axis, Legend, TurnRow }
import ./timeline_rows { Row, Scale, line_rows, offer_rows, scale_for }

pub view Line(shortlist: Shortlist, hints: List<Hint>, today: Date, workdays: Workdays) {
  live moves =
    Server.finalists.move.pending.map(call => (call.args.finalist_id, call.args.ahead_of))
  live offers = offer_rows(shortlist.lineup, today)
  live line = line_rows(with_moves(shortlist.lineup, @moves), today, workdays, shortlist.is_closed)
  live scale = scale_for(@offers + @line, today, workdays)
  live has_turns = (@offers + @line).any(row => row.standing is not :idle)
  var is_adding = false
  var editing: Editing? = none

  <section>
    <header>
      <hgroup>
        <h2>"Who is in line"</h2>
        if shortlist.allowed.has(:rank) and @line.size > 1 {
          <p>"Drag the finalists into your order, with your first choice on top."</p>
        }
      </hgroup>
      if shortlist.allowed.has(:edit_finalists) {
        <button on.click={@is_adding = true}><Icon name={icons.user_plus}/>"Add finalist"</button>
      }
    </header>
    <div class="timeline" class.has-handles={shortlist.allowed.has(:rank)}>
      if @has_turns { <Axis scale={@scale}/> }
      <ul aria-label="Live offers">
        for row in @offers key row.finalist.id {
          <li>
            <LineRow
              shortlist={shortlist}
              row={row}
              scale={@scale}
              hints={hints}
              editing={edit @editing}
            />
          </li>
        }
      </ul>
      if shortlist.allowed.has(:rank) and not @line.is_empty() {
        <Sortable
          items={@line}
          id={row => row.finalist.id}
          name={row => row.finalist.profile.name}
          label="Finalists in line"
          on.move={Server.finalists.move(shortlist.id, value.id, value.before)}
        >
          view row(row) {
            <LineRow
              shortlist={shortlist}
              row={row}
              scale={@scale}
              hints={hints}
              editing={edit @editing}
            />
          }
        </Sortable>
      } else {
        <ul aria-label="Finalists in line">
          for row in @line key row.finalist.id {
            <li>
              <LineRow
                shortlist={shortlist}
                row={row}
                scale={@scale}
                hints={hints}
                editing={edit @editing}
              />
            </li>
          }
        </ul>
      }
    </div>
    if @has_turns {
      <Legend scale={@scale}/>
    } else if shortlist.lineup.finalists.is_empty() and not shortlist.is_closed {
      <p class="empty">
        "Add the finalists, with the first choice first, to see how long each can have."
      </p>
    } else if @line.is_empty() {
      <p class="empty">"Nobody is in line."</p>
    }
  </section>
  <FinalistDialogs shortlist={shortlist} editing={edit @editing}/>
  if @is_adding {
    <AddFinalistDialog
      id={shortlist.id}
      may_record_dates={shortlist.allowed.has(:record_dates)}
      on.close={@is_adding = false}
    />
  }
}

view LineRow(
  shortlist: Shortlist,
  row: Row,
  scale: Scale,
  hints: List<Hint>,
  edit editing: Editing?,
) {
  <TurnRow row={row} scale={scale} hints={hints}>
    view if_undated() {
      if shortlist.allowed.has(:record_dates) {
        " · "
        <button
          class="link"
          aria-label="Record dates for {row.finalist.profile.name}"
          on.click={@editing = :dates(row.finalist.id)}
        >
          "Record dates"
        </button>
      }
    }
    <FinalistMenu shortlist={shortlist} finalist={row.finalist} editing={edit @editing}/>
  </TurnRow>
}

// Shows a drag at once, before the server has saved it. If a finalist has gone meanwhile, the
// server's refusal says so.
fn with_moves(saved: Lineup, moves: [(Text, Text?)]) -> Lineup {
  var lineup = copy saved
  for (id, ahead_of) in moves {
    lineup.move(id, ahead_of) catch _ { continue }
  }

  lineup
}
