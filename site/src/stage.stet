// The table in the village hall. Each ballot is one card, which slides to wherever a scene puts it.
import ./art/faces { Disc }
import ./art/inauguration { Inauguration }
import ./art/portraits { Bust }
import ./art/scenery { Bunting }
import ./rules/ballot { Candidate, Rank }
import ./rules/piles
import ./rules/replay { Scene }
import ./rules/runoff { dropouts, votes }
import ./rules/village { Ballots, Group, Voter, name_of }

const column_width = 160
const stage_width = 4 * column_width
const podium_height = 78

// On a phone that's held upright, a card has its name on one line and its faces on another.
table Layout | card_pitch: Size | first_face_x: Int | face_pitch: Int | face_y: Int {
  wide       | 37               | 81                | 21              | 17
  upright    | 76               | 26                | 36              | 51
}

fn layout_for_window() -> Layout {
  if Window.matches_media("(width < 42rem) and (orientation: portrait)") { :upright } else { :wide }
}

pub view Stage(ballots: Ballots, scene: Scene) {
  var layout = layout_for_window()

  task follow_window {
    loop {
      await Window.wait_for(["resize"])
      @layout = layout_for_window()
    }
  }

  live losers = dropouts(ballots)
  live gone = @losers[..scene.round()].list()
  live out = @losers[..scene.out_count()].list()

  // A phone has no height to spare for a landslide, so there it's the tall pile that shrinks.
  live room = if @layout == :upright { piles.usual_pile } else { piles.room(ballots) }
  live headroom = Size(@room * @layout.card_pitch)
  live table_top = @headroom + 14

  <svg
    class="stage"
    class.upright={@layout == :upright}
    class.sealed={scene == :sealed}
    viewBox="0 0 {stage_width} {@table_top + podium_height}"
    role="img"
    aria-label="The ballots in their piles"
  >
    <rect class="wall" width={stage_width} height={@table_top}/>
    <g transform="translate(-17 0) scale(.8)"><Bunting/></g>
    <g transform="translate(305 0) scale(.8)"><Bunting/></g>
    <rect class="table-top" y={@table_top} width={stage_width} height={podium_height}/>
    for candidate in Candidate.all {
      <g transform="translate({Int(candidate) * column_width} {@table_top})">
        <Podium
          candidate={candidate}
          total={
            if scene == :sealed or @gone.has(candidate) {
              none
            } else {
              some(votes(ballots, @gone, candidate))
            }
          }
          is_out={@out.has(candidate)}
        />
      </g>
    }
    for voter in Group.village.voters() {
      <Card
        ballots={ballots}
        voter={voter}
        gone={@gone}
        out={@out}
        layout={@layout}
        headroom={@headroom}
        table_top={@table_top}
        is_sealed={scene == :sealed}
      />
    }
    <BallotBox table_top={@table_top}/>
    if scene == :in_office {
      // It's drawn for a wide picture, so a tall one shows it from closer up.
      zoom = if @layout == :upright { 160 } else { 100 }

      <g transform="scale({F64(zoom) / 100.0})">
        <Inauguration
          width={stage_width * 100 / zoom}
          height={(@table_top + podium_height) * 100 / zoom}
        />
      </g>
    }
  </svg>
}

view Podium(candidate: Candidate, total: Int?, is_out: Bool) {
  <g class="podium {candidate.name}" class.out={is_out}>
    <rect class="plinth" x="4" width={column_width - 8} height="6" rx="2"/>
    <g class="sitter" transform="translate(16 15) scale(1.1)"><Disc candidate={candidate}/></g>
    <text class="title" x="78" y="32">{candidate.title}</text>
    <text class="total" x="78" y="64">"{total.map(it => "{it}") else ""}"</text>
    if is_out {
      <text class="out-stamp" transform="translate(43 48) rotate(-16)">"OUT"</text>
    }
  </g>
}

// A card keeps the color of its first choice, so a pile shows where its votes came from.
view Card(
  ballots: Ballots,
  voter: Voter,
  gone: [Candidate],
  out: [Candidate],
  layout: Layout,
  headroom: Size,
  table_top: Int,
  is_sealed: Bool,
) {
  live paper = ballots[voter]
  live place = piles.place_of(ballots, gone, voter)
  live pitch =
    piles.pitch(piles.pile(ballots, gone, @place.holder).size, headroom, layout.card_pitch)
  live scale = F64(@pitch) / F64(layout.card_pitch)
  live inset = (layout.card_pitch - @pitch) * column_width / layout.card_pitch / 2
  live x = if is_sealed {
    (stage_width - column_width) / 2
  } else {
    Int(@place.holder) * column_width + @inset
  }

  live y = if is_sealed { table_top - 90 } else { table_top - (@place.height + 1) * @pitch }

  <g
    class="paper {@paper.first.name}"
    id="card-{voter}"
    style.transform="translate({@x}px, {@y}px) scale({@scale})"
    style.transition-delay="{@place.height * 140 + Int(@place.holder) * 35}ms"
  >
    <rect x="4" width={column_width - 8} height={layout.card_pitch - 3} rx="5"/>
    <g transform="translate(5 4) scale(.61)"><Bust voter={voter}/></g>
    <text x="33" y="22">{name_of(voter)}</text>
    for rank in Rank.all {
      candidate = @paper.at(rank)

      <g transform="translate({layout.first_face_x + Int(rank) * layout.face_pitch} {layout.face_y})">
        <g
          class="pick"
          class.counted={candidate == @place.holder}
          class.struck={out.has(candidate)}
        >
          <g transform="translate(-24 -24)"><Disc candidate={candidate}/></g>
        </g>
      </g>
    }
  </g>
}

view BallotBox(table_top: Int) {
  <g class="ballot-box" transform="translate({stage_width / 2} {table_top - 120})">
    <rect x="-92" y="8" width="184" height="112" rx="6" fill="#8a5f3a"/>
    <rect x="-100" y="-6" width="200" height="22" rx="5" fill="#6f4a2b"/>
    <rect x="-40" y="1" width="80" height="7" rx="3.5" fill="#2b211a"/>
    <rect x="-62" y="46" width="124" height="40" rx="4" fill="#f0c75e"/>
    <text y="73">"BALLOTS"</text>
  </g>
}
