part of unmix

// So the fit that's read back gives all the same answers.
pub proof fn a_saved_fit_reads_back(fit: Fit) {
  claim identical(Fit.from_bytes(fit.to_bytes()), fit)
}

pub proof fn spoiled_bytes_are_refused(fit: Fit, other: [u8]) {
  claim if envelope.is_spoiled(fit.to_bytes(), other) { not (Fit.from_bytes(other) succeeds) }

  if fit.to_bytes() returns saved and envelope.is_spoiled(saved, other) {
    envelope.spoiling_shows(saved, other)
  }
}
