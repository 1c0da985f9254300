// The dialog for choosing a nest. Each level is a comb whose cells fill as they're solved.
import ./catalog { NestNumber, nest_count, nest_numbers_in }
import ./game
import ./geometry { center_of }
import ./hex { hexagon }
import ./level { Level }
import ./titled_dialog { TitledDialog }

pub view Picker(on.close) {
  fn pick(nest_number: NestNumber) {
    game.open(nest_number)
    on.close()
  }

  <TitledDialog
    title="Choose a nest"
    subtitle="{game.progress.solved.size} of {nest_count} solved"
    on.close={on.close()}
  >
    <div class="levels">
      for level in Level.all {
        <section>
          <h3>{level.title}</h3>
          <p>{level.blurb}</p>
          <Comb nest_numbers={nest_numbers_in(level)} on.pick={pick(value)}/>
        </section>
      }
    </div>
  </TitledDialog>
}

fn radius_to_hold(count: Size) -> Int {
  var radius = 0
  while hexagon(radius).size < count { radius += 1 }
  radius
}

view Comb(nest_numbers: [NestNumber], on.pick: NestNumber) {
  radius = radius_to_hold(nest_numbers.size)
  places = hexagon(radius)

  // The distance from one cell to the next is 1em.
  <div class="comb" style.height="{1.74 * F64(radius) + 1.1}em">
    for i, nest_number in nest_numbers key nest_number {
      at = center_of(places[i])
      standing = game.progress.standing(nest_number)
      <button
        class="plain {standing.name}"
        style.translate="{at.x / 100.0}em {at.y / 100.0}em"
        aria-label="Nest {nest_number}, {standing.name}"
        aria-current={if nest_number == game.nest_number { "true" }}
        autofocus={nest_number == game.nest_number}
        on.click={on.pick(nest_number)}
      >
        <span>"{nest_number}"</span>
      </button>
    }
  </div>
}
