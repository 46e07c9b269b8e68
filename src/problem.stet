// A mistake in a bundle. Any one of them stops the export.
pub data Problem { line: Int, message: Text }
