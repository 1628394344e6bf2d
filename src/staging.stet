// Draws one scene, with the middle of its floor at the origin.
import markup
import ./apologies
import ./corridor
import ./figure { Mood, Pose, Stranger }
import ./lettering
import ./moves { Step }
import ./story { Scene }

// A stranger in a scene. The first one faces right, which is 1, and the second left, which is -1.
pub data Actor { stranger: Stranger, step: Step, facing: Int }

pub fn draw(scene: Scene, position: Int, first: Actor, second: Actor) -> Html {
  // Whoever is nearer the front wall is drawn last.
  is_first_behind = corridor.lane(first.step) <= corridor.lane(second.step)
  (back, front) = if is_first_behind { (first, second) } else { (second, first) }
  (first_words, second_words) = apologies.exchange(scene, position, first.step, second.step)
  """
    {first.trail(scene)}{second.trail(scene)}{back.draw(scene)}{front.draw(scene)}
    {effects(scene, first.step)}{first.say(first_words, scene)}{second.say(second_words, scene)}
    """
}

// A star where the noses meet, which grows with the streak.
fn effects(scene: Scene, step: Step) -> Html {
  if scene.encounter != :bump { return "" }
  size = (0.6 + 0.05 * F64(min(scene.streak, 8))).to_fixed(2)
  """
    <path d="M0 0L-4-9-13-11-7-18-10-27-1-23 5-30 7-21 15-17 7-12Z" fill="#ffd23f" stroke="#e08a1e"
      stroke-width="1.2" transform="translate(0 {corridor.lane(step) - 97}) scale({size})"/>
    """
}

// In a pass, each has got beyond the other.
fn Actor.x(self, scene: Scene) -> Int {
  @facing * match scene.encounter {
    :bump => -figure.reach(scene.wear)
    :pass => 42
    :sidestep | :standoff | :gap => -56
  }
}

fn Actor.pose(self, scene: Scene) -> Pose {
  match scene.encounter {
    :bump => :bumping
    :pass => :striding
    :sidestep | :standoff | :gap => if @step == :still { :waiting } else { :ushering }
  }
}

fn Actor.mood(self, scene: Scene) -> Mood {
  match scene.encounter {
    :bump => if scene.streak >= 5 {
      :desperate
    } else if scene.streak >= 2 {
      :worried
    } else {
      :polite
    }
    :pass => :delighted
    :sidestep | :standoff | :gap => if @step == :still { :patient } else { :polite }
  }
}

fn Actor.draw(self, scene: Scene) -> Html {
  body = if @step == :gap {
    @stranger.draw_absent()
  } else {
    @stranger.draw(@pose(scene), @mood(scene), scene.wear)
  }

  """
    <g class="stranger {@step.name}" transform="translate({@x(scene)} {corridor.lane(@step)}) scale({@facing} 1)">
    {body}</g>
    """
}

// Each bubble keeps to its speaker's half of the scene.
fn Actor.say(self, words: Str, scene: Scene) -> Html {
  x = @x(scene)
  lettering.bubble(words, x.sign() * corridor.scene_width / 4, corridor.lane(@step) - 148, x)
}

// Footprints from the middle of the floor to where the stranger has stepped.
fn Actor.trail(self, scene: Scene) -> Html {
  if @step is :still | :gap { return "" }
  y = corridor.lane(@step)
  """
    <path d="M{@facing * -114} 0Q{@facing * -110} {y} {@x(scene) - @facing * 20} {y}" fill="none"
      stroke="{@stranger.clay.hex()}" stroke-width="5" stroke-dasharray="3 10" opacity=".6"/>
    """
}
