с╣x╠%`пА|▌дъИ▀цздc8╕XT╦╦ын╓~▄#'щ[·