// Draws one scene, with the middle of its floor at the origin.
import markup
import ./corridor
import ./figure { Pose, Stranger }
import ./moves { Step }
import ./story { Scene }

// A stranger in a scene. The first one faces right, which is 1, and the second left, which is -1.
pub data Actor { stranger: Stranger, step: Step, facing: Int }

pub fn draw(scene: Scene, first: Actor, second: Actor) -> Html {
  // Whoever is nearer the front wall is drawn last.
  is_first_behind = corridor.lane(first.step) <= corridor.lane(second.step)
  (back, front) = if is_first_behind { (first, second) } else { (second, first) }
  "{first.trail(scene)}{second.trail(scene)}{back.draw(scene)}{front.draw(scene)}"
}

// In a pass, each has got beyond the other.
fn Actor.x(self, scene: Scene) -> Int {
  @facing * match scene.encounter {
    :bump => -figure.reach()
    :pass => 58
    :sidestep | :standoff | :gap => -66
  }
}

fn Actor.pose(self, scene: Scene) -> Pose {
  match scene.encounter {
    :bump => :bumping
    :pass => :striding
    :sidestep | :standoff | :gap => if @step == :still { :waiting } else { :ushering }
  }
}

fn Actor.draw(self, scene: Scene) -> Html {
  body = if @step == :gap {
    @stranger.draw_absent()
  } else {
    @stranger.draw(@pose(scene), scene.wear)
  }

  """
    <g class="stranger {@step.name}" transform="translate({@x(scene)} {corridor.lane(@step)}) scale({@facing} 1)">
    {body}</g>
    """
}

// Footprints from the middle of the floor to where the stranger has stepped.
fn Actor.trail(self, scene: Scene) -> Html {
  if @step is :still | :gap { return "" }
  y = corridor.lane(@step)
  """
    <path d="M{@facing * -114} 0Q{@facing * -110} {y} {@x(scene) - @facing * 20} {y}" fill="none"
      stroke="{@stranger.clay.hex()}" stroke-width="5" stroke-dasharray="3 10" opacity=".6"/>
    """
}
