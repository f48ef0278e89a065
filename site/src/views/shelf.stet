// The shelf of parts that the instrument is built from.
import icons { Icon }
import ../draw/part_icons { link_icon, oil_icon, spring_icon, weight_icon }
import ../game
import ../rules/parts { Link, Oil, Spring, Weight, most_levers }
import ../workshop
import ./lever { Lever }
import ./picture { Picture }

pub view Shelf() {
  <fieldset class="shelf" aria-label="Parts" disabled={game.is_running}>
    <Weights/>
    <Springs/>
    <Oils/>
    <Levers/>
    <Links/>
  </fieldset>
}

view Weights() {
  <Rack title="Weight" note="{workshop.instrument.weight.kilograms.to_fixed(0)} kg">
    for weight in Weight.all {
      <Choice
        rack="weight"
        label={weight.label}
        is_fitted={weight == workshop.instrument.weight}
        on.fit={workshop.hang(weight)}
      >
        <Picture subject={weight} on.paint={weight_icon(value, weight)}/>
      </Choice>
    }
  </Rack>
}

view Springs() {
  <Rack title="Spring" note="{workshop.instrument.natural_hertz().to_fixed(1)} bounces a second">
    for spring in Spring.all {
      <Choice
        rack="spring"
        label={spring.label}
        is_fitted={spring == workshop.instrument.spring}
        on.fit={workshop.fit_spring(spring)}
      >
        <Picture subject={spring} on.paint={spring_icon(value, spring)}/>
      </Choice>
    }
  </Rack>
}

view Oils() {
  <Rack title="Damper" note={workshop.instrument.settling().label}>
    for oil in Oil.all {
      <Choice
        rack="oil"
        label={oil.label}
        is_fitted={oil == workshop.instrument.oil}
        on.fit={workshop.pour(oil)}
      >
        <Picture subject={oil} on.paint={oil_icon(value, oil)}/>
      </Choice>
    }
  </Rack>
}

view Links() {
  <Rack
    title="Link to the pen"
    note="Dulls shakes over {workshop.instrument.link.hertz.to_fixed(1)} a second"
  >
    for link in Link.all {
      <Choice
        rack="link"
        label={link.label}
        is_fitted={link == workshop.instrument.link}
        on.fit={workshop.fit_link(link)}
      >
        <Picture subject={link} on.paint={link_icon(value, link)}/>
      </Choice>
    }
  </Rack>
}

view Levers() {
  live levers = workshop.instrument.levers

  <Rack title="Levers" note="×{workshop.instrument.leverage()} in all">
    <div class="levers">
      for i, ratio in @levers key i {
        <div class="lever">
          <Lever label="Lever {i + 1}" ratio={ratio} on.set={workshop.set_ratio(i, value)}/>
          <span>"×{ratio}"</span>
        </div>
      }
    </div>
    <div class="lever-buttons">
      <button
        class="small"
        aria-label="Add a lever"
        disabled={@levers.size == most_levers}
        on.click={workshop.add_lever()}
      >
        <Icon name={icons.plus}/>
      </button>
      <button
        class="small"
        aria-label="Remove a lever"
        disabled={@levers.size == 1}
        on.click={workshop.remove_lever()}
      >
        <Icon name={icons.minus}/>
      </button>
    </div>
  </Rack>
}

// `note` says what the fitted part does in this instrument.
view Rack(title: Str, note: Str, children: view()) {
  <div class="rack" role="group" aria-label={title}>
    <h3>{title}</h3>
    <p class="note">{note}</p>
    <div class="choices">children()</div>
  </div>
}

view Choice(rack: HtmlName, label: Str, is_fitted: Bool, on.fit, children: view()) {
  <label class="choice">
    <input type="radio" name={rack} checked={is_fitted} on.change={on.fit()}/>
    children()
    <span>{label}</span>
  </label>
}
