part of counting

pub proof fn near_is_nearest(gap: Int, beats: Int, beat: Beat) {
  require beats >= 1, is_near(gap, beats, beat)

  about is_near(gap, beats, beat)
  claim nearest_beats(gap, beat) == beats and gap > 0
}
