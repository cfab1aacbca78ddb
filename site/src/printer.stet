// Printing is behind a port, since a test can't see what the page asks of the browser's window.

pub port Printer {
  print()
}

pub data BrowserPrinter {}

pub BrowserPrinter is Printer {
  fn print(self) {
    claim Window.print.calls.size == 1

    Window.print()
  }
}
