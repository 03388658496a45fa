// Says what comes of moving a word down to join a paragraph's last. This is only for proofs.

part of lines

// The words from..to are one word, or all of a tie that's in the line's paragraph.
spec fn Cutter.counts_as_one(self, from: Int, to: Int) -> Bool {
  from + 1 == to or any tie in @job.ties {
    cut = in_paragraph(tie, @margin)
    from == cut.from and to == cut.to
  }
}

// In a paragraph that asks, a line that would end at `usual`, before the last word or its tie, ends
// one word or one tie sooner, at `right`. Two words still start in it.
spec fn Cutter.gives_up_a_word_or_tie(self, usual: Int, right: Int) -> Bool {
  @job.paragraphs.get(@margin.paragraph else -1)?.avoids_lone_last_word == true
    and any lone in 0..@margin.end {
      usual == @job.strip.edge(lone)
        and @counts_as_one(lone, @margin.end)
        and any first in 2..lone {
          right == @job.strip.edge(first)
            and @counts_as_one(first, lone)
            and @left <= @job.strip.edge(first - 2)
        }
    }
}

// The line may end at `right`, and its paragraph goes on after that.
spec fn Cutter.can_skip_to(self, right: Int) -> Bool {
  @is_in_a_line() and @is_place(right) and @can_end(right) and right < @job.strip.edge(@margin.end)
}

// Words that are moved down are all on the same line as their paragraph's last. This takes the
// steps that `wrap` does, from one line's end to the next's, and returns whether that line runs
// from the first of them to the paragraph's end.
pub fn Cutter.move_and_go_on(edit self, edit layout: Layout) -> Bool {
  proved require @has_made(layout) and @has_broken(layout) and @has_words() and @has_begun()
  proved require is_stacked(layout, @job)
  proved require @follows(layout.lines.last()?.paragraph)
  claim result

  end = @margin.end
  right = @lone_word_break(@line_end()) else return true
  trial = @trial(right).cutter
  spec tried = trial
  prove @left < right < @job.strip.edge(end) <= @job.strip.end and tried.has_begun()
  first = trial.word
  prove right == @job.strip.edge(first) and @word < first < end
  prove tried.fits(@words[first])
  tried_end = trial.line_end()
  prove tried_end == @job.strip.edge(end)

  @cut(edit layout, right)
  @begin_line(layout.lines.last()?.paragraph)

  // Cutting the line has left the cutter just as skipping it did in the trial.
  prove @word == first
  proof a_word_has_one_paragraph(@job.paragraphs, @words.size, @word, old @margin, @margin)
  proof a_word_has_one_paragraph(@job.paragraphs, @words.size, @word, tried.margin, @margin)
  prove @margin.paragraph == old @margin.paragraph
  prove @margin.is_first == tried.margin.is_first
  prove @margin == tried.margin
  prove @flows == tried.flows
  proof a_word_is_measured(@words, @job, @word, @room())
  prove @parts == tried.parts
  prove identical(self, tried)

  usual = @line_end()
  @left == right and (@lone_word_break(usual) else usual) == @job.strip.word_edge(end)
}
