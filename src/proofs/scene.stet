// Lemmas about the lengths of a scene's bars.
part of scene

proof fn none_is_below_its_least(scene: Scene) {
  claim every bar in 0..scene.tracks.size { least_length(scene, bar) <= length_of(scene, bar) }
  claim if is_covered_for_good(scene) { is_door_covered(scene) }
}
