// A stand-in for real converters. It sets a document's text into pages, and is as slow and as
// unreliable as the document's script says.
import tasks
import ./appeal { Document }
import ./conversion { Converter }
import ./typeset

pub data StandIn {}

pub StandIn is Converter {
  fn convert(self, document: Document, lines_per_page: Int, attempt: Int) -> Converter.convert {
    script = document.stand_in
    will_crash = attempt <= script.crashes
    time = if script.ending is :hangs and not will_crash { forever } else { script.seconds }

    // A sleep of 0s would wait for the other conversions, and so use up this attempt's time.
    if time > 0s and tasks.sleep(time) is not :woke { return :canceled }
    if will_crash { return :crashed }
    if script.ending is :rejects { return :rejected }

    :converted(typeset.document_pages(document.text, lines_per_page))
  }
}
